// One person's leave, as they or whoever decides for them see it.
import time { Date }
import server/backend { Now, User }
import ../share/outlook { Outlook }
import ../share/shown_request { ShownRequest }
import ./access
import ./account { name_of }
import ./ledger { Ledger }
import ./requests
import ./state { State }

pub data Overview {
  person_id: Text,
  name: Text,
  supervisor: Text?,
  deputy: Text?,
  outlook: Outlook,
  requests: List<ShownRequest>,
}

fn overview(db: State, today: Date, person_id: Str, ledger: Ledger) -> Overview {
  // This shows each account's name as it is today, so that a borrowed one doesn't stick.
  var ahead = ledger.outlook(today, db.holidays)
  for edit correction in ahead.plan.allowance.corrections {
    if correction.maker_id is some(id) { correction.made_by = name_of(db, id) }
  }

  Overview {
    person_id,
    name: name_of(db, person_id),
    supervisor: db.supervisors.get(person_id).map(id => name_of(db, id)),
    deputy: access.deputy_for(db, person_id).map(id => name_of(db, id)),
    outlook: ahead,
    requests: ledger.requests
      .map((id, request) => requests.shown(db, person_id, ledger, id, request))
      .sorted_by(request => request.leave.first),
  }
}

// This is none until an admin has set up the user's leave.
export query mine(user: User, db: State, now: Now) -> Overview? {
  overview(db, db.today(now), user.id, try access.find_ledger(db, user, user.id))
}

export query of_person(user: User, db: State, now: Now, person_id: Text) -> Overview {
  overview(db, db.today(now), person_id, access.ledger_of(db, user, person_id))
}
