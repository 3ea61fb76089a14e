// The screen where the office enters the crew's daily report. Its stages are in
// report_progress.stet.
import calls { Edit }
import editing { Draft }
import form_state
import locale
import router
import time
import widgets/toasts
import ../../src/cuts { ChosenCut }
import ../../src/hold { ShownGrade }
import ../../src/order { Reason }
import ../../src/reports { Count, Tally }
import ../../src/state { Remark }
import ../../src/trips
import ./layout { Field, Shell }
import ./report_cuts { ReportCuts }
import ./report_progress
import ./tries { as_tried }
import ./trip_header { TripHeader }
import ./wording { signed }

view ReportForm(id: Text) at "/trips/{id}/reports/new" in Shell {
  live trip = await Server.trips.one(id)
  live lots = await Server.hold.lots(id)
  live blank = await Server.reports.blank(id)
  live tried = as_tried(@blank)
  var draft = Draft.of(@tried.value.tally)
  live listed = Set.of(@lots.map(lot => lot.id))

  task start_over_on_leaving {
    on_exit(() => report_progress.start_over())
    await until false
  }

  fn enter(change: Edit<Tally>, day: time.Date, note: Remark, reason: Text) {
    cuts = report_progress.chosen_cuts()
    why = reason_for(cuts, reason)
    subject: Text = "report {id} {day}"
    check_is_no_repeat(subject, form_state.typed(change), note)
    await report_progress.follow_save(() => {
      await @tried.send(entries_in(@draft, day, note, why), subject, () => {
        await Server.reports.enter(id, change, day, note, why, cuts)
      })
    })
  }

  // After Back or a reload, this form has the saved counts, which may be an unanswered try's.
  fn check_is_no_repeat(subject: Str, typed: Tally, note: Str) {
    if typed == @blank.tally and note.is_blank() and @tried.follows_unanswered(subject) {
      fail calls.invalid(
        "Your earlier try may have been saved, and this adds nothing to the last report. Look at the reports before you enter it again."
      )
    }
  }

  <TripHeader trip={@trip} section={:reports} is_office/>
  <hgroup>
    <h2>"Enter a daily report"</h2>
    <p>"Give the cartons frozen so far on this trip, and not just the day's."</p>
  </hgroup>
  if @lots.is_empty() {
    <p class="empty">
      <span>
        "There's nothing to count yet. " <a href="/trips/{id}">"Add a species"</a> " first."
      </span>
    </p>
  }

  // The counts join the form by its id, since the cuts that come between can't be inside it.
  <div class="tallies">
    for i, tally in @draft.lots {
      lot = @lots.first_where(it => it.id == tally.id.value()) else continue
      <div class="card tally" role="group" aria-label={lot.name}>
        <h3>{lot.name}</h3>
        for j, grade in lot.grades key j {
          <CountField
            species={lot.name}
            grade={grade}
            count={edit @draft.lots[i].grades[j].cartons}
          />
        }
      </div>
    }
  </div>

  // Such a row isn't drawn above, and the server refuses a report that has it.
  if not @tried.is_in_doubt and @draft.lots.any(tally => not @listed.has(tally.id.text())) {
    <p class="row warning">
      "A species that you've counted has been removed from this trip."
      <button type="button" on.click={@draft.lots.retain(tally => @listed.has(tally.id.text()))}>
        "Leave it out"
      </button>
    </p>
  }
  if report_progress.shows_cuts {
    <ReportCuts trip_id={id} lots={@lots} tally={@draft.value()} is_in_doubt={@tried.is_in_doubt}/>
  }
  <form
    id="report"
    class="report-form"
    edits={edit @draft}
    key={id}
    on.submit={
      await enter(form)
      toasts.show("The report is in.", kind: :success)
      router.push("/trips/{id}")
    }
  >
    // This is always drawn, so that Back has somewhere to put its text.
    <div hidden={not report_progress.needs_reason}>
      <Field
        label="The reason for the cuts, which their buyers will see"
        name="reason"
        autocomplete="off"
      />
    </div>
    <div class="report-details">
      <Field
        label="Day of the report"
        name="day"
        type="date"
        value="{@tried.value.today}"
        required
      />
      <Field label="Word from the bridge, which buyers see too" name="note" autocomplete="off"/>
    </div>
    <footer>
      <button type="button" on.click={router.push("/trips/{id}/reports")}>"Cancel"</button>
      <button class="primary">"Save the report"</button>
    </footer>
  </form>
}

// A blank reason is left for the server to refuse, since only an entry that lowers an order needs
// one.
fn reason_for(cuts: [ChosenCut], typed: Str) -> Reason? {
  if cuts.is_empty() or typed.is_blank() { return none }
  Reason.of(typed) else fail calls.invalid("Give a reason, in up to 300 characters.", "reason")
}

fn entries_in(tally: Draft<Tally>, day: time.Date, note: Str, reason: Reason?) -> List<Text> {
  counts = tally.lots.flat_map(lot => lot.grades.map(grade => Text(grade.cartons.text())))
  counts + report_progress.entries() + ["{day}", note, reason else ""]
}

// The difference is shown as it's typed, since a day's catch that's typed as the total looks like a
// large loss.
view CountField(species: Str, grade: ShownGrade, edit count: Draft<Count>) {
  live added = (@count.value() else grade.frozen) - grade.frozen

  <div class="count-field">
    <span>{grade.name} <small class="muted">"was {locale.number(grade.frozen)}"</small></span>
    <output class={if @added < 0 { "danger" } else { "success" }}>
      if @added != 0 { {signed(@added)} }
    </output>
    <input
      form="report"
      aria-label="{species} {grade.name}"
      inputmode="numeric"
      readonly={report_progress.is_saving}
      value={edit @count}
      required
    />
  </div>
}
