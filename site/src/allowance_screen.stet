// Where an admin sets up someone's leave, sets new terms and corrects their balance.
import editing { Draft }
import router
import widgets/toasts
import ../../share/allowance { Terms }
import ../../share/calendar { Week }
import ../../share/hours { hours_text }
import ../../src/allowances { Arrangement }
import ../../src/balances
import ../../src/people { Person }
import ./layout { Field, Shell }
import ./people_screen { can_supervise }

view AllowanceScreen(id: Text) at "/people/{id}" in Shell {
  live everyone = await Server.people.list()
  live arrangement = await Server.allowances.arrangement_of(id)
  live supervisors = @everyone.filter(it => can_supervise(it) and it.id != id)

  if @everyone.first_where(it => it.id == id) is some(person) {
    <title>"{person.name}'s allowance"</title>
    <h1>"{person.name}'s allowance"</h1>
    <div class="planner">
      if @arrangement is some(saved) {
        <RearrangeForm id={id} saved={saved} supervisors={@supervisors}/>
        <CorrectionForm id={id}/>
      } else {
        <SetUpForm id={id} supervisors={@supervisors}/>
      }
    </div>
  } else {
    <p class="empty">"There's no such person."</p>
  }
}

const suggested = Arrangement {
  terms: Terms { monthly: 10, ceiling: 160 },
  week: Week {},
  supervisor_id: none,
}

view SetUpForm(id: Text, supervisors: List<Person>) {
  var draft = Draft.of(suggested)

  <form
    class="card"
    edits={edit @draft}
    key={id}
    on.submit={
      await Server.allowances.set_up(id, form)
      router.push("/people")
    }
  >
    <h2>"Set up their leave"</h2>
    <p class="muted">"They start with today's balance, and next earn on the 1st."</p>
    <Field label="Balance today, in hours" name="opening" inputmode="decimal" required/>
    <ArrangementFields draft={edit @draft} supervisors={supervisors}/>
    <button class="primary">"Set up leave"</button>
  </form>
}

view RearrangeForm(id: Text, saved: Arrangement, supervisors: List<Person>) {
  var draft = Draft.of(saved)

  <form
    class="card"
    edits={edit @draft}
    key={id}
    on.submit={
      await Server.allowances.rearrange(id, form)
      toasts.show("Saved.", kind: :success)
    }
  >
    <h2>"Terms"</h2>
    <p class="muted">
      "A new rate or ceiling applies from the next 1st. A new week changes the cost of waiting and accepted leave after today."
    </p>
    <ArrangementFields draft={edit @draft} supervisors={supervisors}/>
    <button class="primary">"Save"</button>
  </form>
}

view ArrangementFields(edit draft: Draft<Arrangement>, supervisors: List<Person>) {
  <div class="pair">
    <HoursField label="Hours earned each month" value={edit @draft.terms.monthly}/>
    <HoursField label="Ceiling, in hours" value={edit @draft.terms.ceiling}/>
  </div>
  <fieldset>
    <legend>"Hours worked each day"</legend>
    <div class="week">
      <HoursField label="Mon" value={edit @draft.week.monday}/>
      <HoursField label="Tue" value={edit @draft.week.tuesday}/>
      <HoursField label="Wed" value={edit @draft.week.wednesday}/>
      <HoursField label="Thu" value={edit @draft.week.thursday}/>
      <HoursField label="Fri" value={edit @draft.week.friday}/>
      <HoursField label="Sat" value={edit @draft.week.saturday}/>
      <HoursField label="Sun" value={edit @draft.week.sunday}/>
    </div>
  </fieldset>
  <label>
    "Supervisor"
    <select value={edit @draft.supervisor_id}>
      <option value="">"Nobody, so admins decide"</option>
      for person in supervisors { <option value={person.id}>{person.name}</option> }
    </select>
  </label>
}

view HoursField(label: Str, ...Field) {<Field label={label} inputmode="decimal" required .../>}

view CorrectionForm(id: Text) {
  live overview = Server.balances.of_person(id)

  <form
    class="card"
    on.submit={
      await Server.allowances.correct(id, form)
      form.reset()
      toasts.show("The balance has been corrected.", kind: :success)
    }
  >
    <h2>"Correct the balance"</h2>
    <p class="muted">
      if @overview?.outlook is some(ahead) {
        <span>"It's {hours_text(ahead.plan.balance_on(ahead.today))} today."</span>
      }
      " " <a href="/team/{id}">"See their forecast"</a>
    </p>
    <Field
      label="Hours to add"
      name="hours"
      placeholder="8, or -8 to remove"
      required
      autocomplete="off"
    />
    <Field label="Reason" name="reason" placeholder="They'll see this" required autocomplete="off"/>
    <button>"Correct"</button>
  </form>
}
