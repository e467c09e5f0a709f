// Short ways to write the rules' inputs.
import json
import ./calendar { Day }
import ./plan { Account, Plan }
import ./redraw { Redraw }
import ./scope { Profile }
import ./values { AccountId }

pub fn on(date: Str) -> Day { Day.read(date) else panic("that's a date") }

pub fn redraw_of(text: Str) -> Redraw { json.decode_strict<Redraw>(text) }

pub fn plan_of(redraws: [Str]) -> Plan { Plan.of(redraws.map(text => redraw_of(text))) }

pub fn account_in(region: Str, id: Int = 1) -> Account {
  profile = json.object().put("region", region).put("industry", "tech").put("employees", 50)
  Account { id: AccountId(id), profile: json.decode<Profile>(profile.finish()) }
}

// Person 1 has West, and person 2 has East.
pub const first_map: Str = `
  {"starts_on":"2027-01-01",
   "territories":[{"name":"West","covers":{"regions":["ca","nv"]}},
                  {"name":"East","covers":{"regions":["ny"]}}],
   "assignments":[{"territory":"West","person_id":1},{"territory":"East","person_id":2}]}
  `
