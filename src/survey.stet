// The plan for one field. Other modules can change it only through its methods.
import server/store
import ./drone { BatterySeconds }
import ./site { Site }

pub const max_batteries = 100

pub type Batteries = List<BatterySeconds>
  where 1 <= it.size <= max_batteries, "must have 1 to 100 batteries"

pub type Survey { pub readonly site: Site, pub readonly batteries: Batteries }

pub Survey is store.Row

pub fn Survey.new(site: Site, batteries: Batteries) -> Survey { Survey { site, batteries } }
