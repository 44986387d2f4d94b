// All that's saved about one person's leave. No balance is saved: it's worked out from this each
// time, so it can't fall behind when leave is canceled.
import ../share/allowance { Allowance }
import ../share/calendar { Week }
import ../share/plan { Plan }

pub data Ledger { allowance: Allowance, week: Week }

pub fn Ledger.plan(self) -> Plan { Plan { allowance: @allowance, leave: [] } }
