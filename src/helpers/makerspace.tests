// The people and machines that most scenes begin with.
import server/scenarios { TestClient }
import ../../share/clock { Times }
import ./accounts { invited }
import ./actions { add_machine, log_time, record_run }
import ./dates { saturday }

pub data Floor { sade: TestClient, ada: TestClient, bayo: TestClient, lathe: Text, drill: Text }

// Sade is a steward, and Ada and Bayo are members. Nothing is recorded, and nothing is on.
pub fn shop_floor() -> Floor {
  (sade, ada, bayo) = (invited("Sade", :steward), invited("Ada"), invited("Bayo"))
  (lathe, drill) = (add_machine(sade, "Lathe", 1_500), add_machine(sade, "Drill", 500))
  Floor { sade, ada, bayo, lathe, drill }
}

// The same people and machines, and a run.
pub data Workshop {
  sade: TestClient,
  ada: TestClient,
  bayo: TestClient,
  lathe: Text,
  drill: Text,
  run: Text,
}

// Records a run with ₦12,000 of fuel, of which 40% is idling.
pub fn Floor.with_run(self, when: Times) -> Workshop {
  Floor { sade, ada, bayo, lathe, drill } = self
  Workshop { sade, ada, bayo, lathe, drill, run: record_run(sade, when, 12_000) }
}

// The run is from 10:00 to 14:00, idles away ₦20 a minute and has ₦7,200 of load. Ada is alone for
// an hour, Bayo joins her for 30 minutes and then goes on alone for 90, and the last hour is empty.
// So they share ₦5,400 of the load. In the run, Ada uses 2.5 kWh and Bayo 1 kWh.
pub fn workshop() -> Workshop {
  floor = shop_floor()
  _ = log_time(floor.ada, floor.lathe, saturday("09:00", "11:30"))
  _ = log_time(floor.ada, floor.drill, saturday("10:15", "10:45"))
  _ = log_time(floor.bayo, floor.drill, saturday("11:00", "13:00"))
  _ = log_time(floor.bayo, floor.lathe, saturday("14:00", "16:00"))
  floor.with_run(saturday("10:00", "14:00"))
}
