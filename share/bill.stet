// Who pays what for one run. src/split.stet works it out.
import ./units { Naira }

// What a bill calls the rows that aren't a person's. Nobody may take these names.
pub const makerspace_name = "The makerspace"
pub const whole_run_name = "The whole run"

// One member's part. `idling_alone` is how much of `idling` was for their `minutes_alone`.
pub data Charge {
  key member_id: Text,
  minutes: Int,
  minutes_alone: Int,
  watt_minutes: Int,
  idling: Naira,
  idling_alone: Naira,
  load: Naira,
}

pub fn Charge.total(self) -> Int { @idling + @load }

// The makerspace pays for the unclaimed minutes, and for what rounding leaves over.
pub data Bill {
  charges: List<Charge>,
  unclaimed_minutes: Int,
  makerspace_idling: Naira,
  makerspace_load: Naira,
}

pub fn Bill.members_idling(self) -> Int { @charges.sum(charge => charge.idling) }
pub fn Bill.members_load(self) -> Int { @charges.sum(charge => charge.load) }

pub fn Bill.idling(self) -> Int { @members_idling() + @makerspace_idling }
pub fn Bill.load(self) -> Int { @members_load() + @makerspace_load }
pub fn Bill.total(self) -> Int { @idling() + @load() }

pub fn Bill.makerspace_total(self) -> Int { @makerspace_idling + @makerspace_load }
pub fn Bill.watt_minutes(self) -> Int { @charges.sum(charge => charge.watt_minutes) }

pub fn Bill.charge_of(self, member_id: Str) -> Charge? {
  claim match result {
    some(charge) => @charges.has(charge) and charge.member_id == member_id
    none => every charge in @charges { charge.member_id != member_id }
  }

  @charges.first_where(charge => charge.member_id == member_id)
}
