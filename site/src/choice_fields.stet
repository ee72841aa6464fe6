// What logging time and starting a timer both ask before the machine.
import ../../src/entries { Choices }
import ../../src/machines { ListedMachine }

pub view NoMachinesWarning(offered: List<ListedMachine>) {
  if offered.is_empty() {
    <p class="alert warning">"A steward has to list the machines first."</p>
  }
}

// Only a steward has anyone to choose but themselves.
pub view MemberField(choices: Choices, ...select) {
  if choices.members.size > 1 {
    <label>
      "Member"
      <select ...>
        for member in choices.members { <option value={member.id}>{member.name}</option> }
      </select>
    </label>
  }
}
