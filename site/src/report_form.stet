// The screen where the office enters the crew's daily report.
import calls { Edit }
import editing { Draft }
import form_state
import locale
import router
import time
import widgets/toasts
import ../../src/hold { ShownGrade }
import ../../src/order { Reason }
import ../../src/reports { Count, Tally }
import ../../src/state { Remark }
import ../../src/trips
import ./layout { Field, Shell }
import ./report_cuts { ReportCuts }
import ./tries { as_tried }
import ./trip_header { TripHeader }
import ./wording { signed }

view ReportForm(id: Text) at "/trips/{id}/reports/new" in Shell {
  live trip = await Server.trips.one(id)
  live lots = await Server.hold.lots(id)
  live blank = await Server.reports.blank(id)
  live tried = as_tried(@blank)
  var draft = Draft.of(@tried.value.tally)
  live listed = Set.of(@lots.map(lot => lot.id))

  task forget_cuts {
    on_exit(() => report_cuts.forget())
    await until false
  }

  fn enter(change: Edit<Tally>, day: time.Date, note: Remark, reason: Text) {
    cuts = report_cuts.chosen()
    why: Reason? = if cuts.is_empty() or reason.is_blank() {
      none
    } else {
      Reason.of(reason) else fail calls.invalid("Give a reason, in up to 300 characters.", "reason")
    }

    // After Back or a reload, this form has the saved counts, and can't repeat an earlier one's
    // try.
    unanswered: Text = "unanswered report {id} {day}"
    adds_nothing = form_state.typed(change) == @blank.tally and note.is_blank()
    if adds_nothing and not @tried.is_in_doubt and Storage.get(:session, unanswered) is not none {
      fail calls.invalid(
        "Your earlier try may have been saved, and this adds nothing to the last report. Look at the reports before you enter it again."
      )
    }

    _ = Storage.set(:session, unanswered, "")
    on_exit(() => if not @tried.is_in_doubt { _ = Storage.set(:session, unanswered, none) })
    counts = @draft.lots.flat_map(lot => lot.grades.map(grade => Text(grade.cartons.text())))
    entries = counts + report_cuts.entries() + ["{day}", note, why else ""]
    await @tried.send(entries, () => await Server.reports.enter(id, change, day, note, why, cuts))
  }

  <TripHeader trip={@trip} section={:reports} is_office/>
  <hgroup>
    <h2>"Enter a daily report"</h2>
    <p>"Give the cartons frozen so far on this trip, and not just the day's."</p>
  </hgroup>
  if @lots.is_empty() {
    <p class="empty">
      <span>
        "There's nothing to count yet. " <a href="/trips/{id}">"Add a species"</a> " first."
      </span>
    </p>
  }

  // The counts join the form by its id, since the cuts that come between can't be inside it.
  <div class="tallies">
    for i, tally in @draft.lots {
      lot = @lots.first_where(it => it.id == tally.id.value()) else continue
      <div class="card tally" role="group" aria-label={lot.name}>
        <h3>{lot.name}</h3>
        for j, grade in lot.grades key j {
          <CountField
            species={lot.name}
            grade={grade}
            count={edit @draft.lots[i].grades[j].cartons}
          />
        }
      </div>
    }
  </div>

  // Such a row isn't drawn above, and the server refuses a report that has it.
  if not @tried.is_in_doubt and @draft.lots.any(tally => not @listed.has(tally.id.text())) {
    <p class="row warning">
      "A species that you've counted has been removed from this trip."
      <button type="button" on.click={@draft.lots.retain(tally => @listed.has(tally.id.text()))}>
        "Leave it out"
      </button>
    </p>
  }
  if report_cuts.has_been_short {
    <ReportCuts
      trip_id={id}
      lots={@lots}
      tally={@draft.value()}
      is_in_doubt={@tried.is_in_doubt}
      on.enter={Window.click_match("#report .primary", 0)}
    />
  }
  <form
    id="report"
    class="report-form"
    edits={edit @draft}
    key={id}
    on.submit={
      await enter(form) catch refusal {
        report_cuts.note_refusal(refusal.code)
        fail refusal
      }

      report_cuts.note_saved()
      toasts.show("The report is in.", kind: :success)
      router.push("/trips/{id}")
    }
  >
    // This is always drawn, so that Back has somewhere to put its text.
    <div hidden={not report_cuts.needs_reason}>
      <Field
        label="The reason for the cuts, which their buyers will see"
        name="reason"
        autocomplete="off"
      />
    </div>
    <div class="report-details">
      <Field
        label="Day of the report"
        name="day"
        type="date"
        value="{@tried.value.today}"
        required
      />
      <Field label="Word from the bridge, which buyers see too" name="note" autocomplete="off"/>
    </div>
    <footer>
      <button type="button" on.click={router.push("/trips/{id}/reports")}>"Cancel"</button>
      <button class="primary">"Save the report"</button>
    </footer>
  </form>
}

// The difference is shown as it's typed, since a day's catch that's typed as the total looks like a
// large loss.
view CountField(species: Str, grade: ShownGrade, edit count: Draft<Count>) {
  live added = (@count.value() else grade.frozen) - grade.frozen

  <div class="count-field">
    <span>{grade.name} <small class="muted">"was {locale.number(grade.frozen)}"</small></span>
    <output class={if @added < 0 { "danger" } else { "success" }}>
      if @added != 0 { {signed(@added)} }
    </output>
    <input
      form="report"
      aria-label="{species} {grade.name}"
      inputmode="numeric"
      readonly={report_cuts.is_saving}
      value={edit @count}
      required
    />
  </div>
}
