// A member's own entries, a month at a time.
import icons { Icon }
import router
import time
import ../../src/logbook
import ./calendar { MonthNav }
import ./entry_forms { NewEntry }
import ./entry_table { EntryTable, day_column, generator_column, machine_column, time_column }
import ./layout { Shell }

view LogScreen(edit month: time.YearMonth? = none) at "/log" in Shell {
  live log = await Server.logbook.mine(@month)
  var is_logging = false

  // With no month, the server follows the latest entry, which someone else may add or move.
  task keep_the_month {
    run while @month is none

    @month = @log.month
  }

  <title>"My log"</title>
  <header>
    <hgroup>
      <h1>"My log"</h1>
      <p>
        "Only the minutes inside a generator run cost anything. You can log before the run is recorded."
      </p>
    </hgroup>
    <button class="primary" on.click={@is_logging = true}>
      <Icon name={icons.plus}/>"Log machine time"
    </button>
  </header>
  <MonthNav month={@log.month} this_month={@log.this_month}/>
  <EntryTable
    shown={@log.entries}
    columns={[day_column, time_column, machine_column, generator_column]}
    empty="You have no entries in this month."
  />
  if @is_logging {
    <NewEntry
      on.close={
        @is_logging = false

        // The new entry may be in another month. Dropping this one from the address shows that.
        if value is :saved { router.replace("/log") }
      }
    />
  }
}
