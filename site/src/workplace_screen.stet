// Where an admin sets the holidays and the time zone.
import editing { Draft }
import text_search
import widgets/combobox
import widgets/dialog
import widgets/toasts
import ../../share/calendar { Holiday }
import ../../share/wording { date_text, weekday_name }
import ../../src/workplace
import ./layout { Field, Shell }

view WorkplaceScreen() at "/workplace" in Shell {
  live holidays = await Server.workplace.coming_holidays()
  live zone = await Server.workplace.zone()

  <title>"Workplace"</title>
  <h1>"Workplace"</h1>
  <div class="planner">
    <div class="card stack">
      <hgroup>
        <h2>"Holidays"</h2>
        <p>"Nobody is charged for a holiday, even if they had already booked it."</p>
      </hgroup>
      if @holidays.is_empty() { <p class="empty">"There are no holidays ahead."</p> }
      <ul class="list" tabindex="-1">
        for holiday in @holidays key "{holiday.date}" { <HolidayRow holiday={holiday}/> }
      </ul>
      <NewHolidayForm/>
    </div>
    <ZoneForm saved={@zone}/>
  </div>
}

view HolidayRow(holiday: Holiday) {
  <li>
    <div>
      <b>{holiday.name}</b><small>"{weekday_name(holiday.date)}, {date_text(holiday.date)}"</small>
    </div>
    <button
      class="ghost small"
      aria-label="Remove {holiday.name}"
      on.click={
        detail = "Anyone who has leave on that day will be charged for it."
        if await dialog.confirm(
          "Remove {holiday.name}?",
          detail,
          accept: "Remove it",
          is_destructive: true,
        ) {
          await Server.workplace.remove_holiday(holiday.date)
        }
      }
    >
      "Remove"
    </button>
  </li>
}

view NewHolidayForm() {
  <form
    on.submit={
      await Server.workplace.add_holiday(form)
      form.reset()
    }
  >
    <div class="pair">
      <Field label="Holiday" name="name" required autocomplete="off"/>
      <Field label="Date" name="date" type="date" required/>
    </div>
    <button class="primary">"Add holiday"</button>
  </form>
}

view ZoneForm(saved: Text?) {
  live names = Server.workplace.zone_names()
  var draft = Draft.of(saved)
  var typed = ""
  live options = (@names else [])
    .map(name => zone_option(name))
    .filter(it => text_search.contains(it.label, @typed))

  <form
    class="card"
    edits={edit @draft}
    key={1}
    on.submit={
      await Server.workplace.set_zone(form)
      toasts.show("Saved.", kind: :success)
    }
  >
    <h2>"Time zone"</h2>
    <p class="muted">
      "This decides when a day of leave has begun, and when a month's hours arrive."
    </p>
    <combobox.SelectField
      aria-label="Time zone"
      value={edit @draft}
      options={@options}
      saved={saved.map(name => zone_option(name))}
      on.search={@typed = value}
    />
    <button>"Save"</button>
  </form>
}

fn zone_option(name: Str) -> combobox.Option {
  combobox.Option { value: name, label: name.replace("_", " ") }
}
