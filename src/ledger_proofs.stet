// The lemmas behind the claims in ledger.stet. None of this runs.
import ../share/calendar { Holiday }
import ./ledger { Request }
import ./ledger_spec { cost, owed_for }

pub proof fn accepted_days_add_up(requests: [Request], holidays: [Holiday], month: Int, day: Int) {
  spec days = requests.filter(request => request.status == :accepted).flat_map(request => request.days)
  claim cost(days, holidays, month, day) == requests.sum(request => owed_for(request, holidays, month, day))

  if requests.size > 0 { accepted_days_add_up(requests[..requests.size - 1], holidays, month, day) }
}
