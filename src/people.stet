// The people who use the board. server/members keeps their passwords and sessions.
import json { Json }
import ./places { Name }

// A chief answers for one station, and a crew for one engine.
pub type Role = duty_officer | commander | chief(Name) | crew(Name)
pub Role is Json

pub data Person { name: Text, role: Role }

// The administrator's rank in server/members. It only decides who manages accounts.
pub const administrator_rank = 1
