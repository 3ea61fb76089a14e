// A form's typing is lost, the page warns of that, and then something is saved.
import test_tabs { BrowserTab, css, wait }
import server/scenarios
import ./account { joined, signed_in }
import ./main { play }
import ./helpers/any_form {
  Form, all_saved, fill_in, press_unanswered, quoting, type_into, warnings_on,
}
import ./helpers/sales { priced_sale }

with scenarios, test_tabs

// The unanswered presses never reach the server.
type Loss = reload | unanswered_and_reload | unanswered_and_closed | reload_while_waiting

fn lose_typing(tab: BrowserTab, form: Form, loss: Loss) {
  if loss is :reload_while_waiting {
    tab.set_network(:lost_request(1))
    tab.click(form.button)
  } else if loss is not :reload {
    press_unanswered(tab, form.button, false, () => {})
  }

  if loss is not :unanswered_and_closed {
    tab.reload()
  } else if form is :report | :recount {
    tab.click("Cancel")
  } else {
    tab.press("escape")
  }

  wait(15s)
}

test "once any form has saved it after all, nothing warns of it" {
  set_time_limit(2m)
  (form, loss) = (each(Form.all), each(Loss.all))
  play(() => {
    (sale, ann) = (priced_sale(), joined("ann"))
    tab = fill_in(form, sale, ann)
    before = all_saved(sale)
    lose_typing(tab, form, loss)
    type_into(form, tab)
    tab.click(form.button)
    expect not tab.is_visible(form.button) and all_saved(sale) != before
    expect warnings_on(tab) == []
    wait(15s)
    expect warnings_on(tab) == []
  })
}

test "saving another form leaves every warning as it was" (lost: Form, saved: Form, loss: Loss) {
  set_time_limit(2m)
  is_same_form = lost == saved or [lost, saved].all(it => it is :report | :recount)
  if is_same_form or lost.is_buyers() != saved.is_buyers() { return }
  play(() => {
    (sale, ann) = (priced_sale(), joined("ann"))
    tab = fill_in(lost, sale, ann)
    lose_typing(tab, lost, loss)
    tab.click("Trips")
    tab.click(css("a[href='/trips/{sale.trip}']"))
    type_into(saved, tab)
    warned = tab.texts(css("#notices > *"))
    tab.click(saved.button)
    expect not tab.is_visible(saved.button) and tab.texts(css("#notices > *")) == warned
  })
}

test "an invitation that's typed again after a reload isn't warned of either" {
  play(() => {
    tab = signed_in("admin").open_tab("/people")
    for is_lost in [true, false] {
      tab.type("Their name, or their firm's", "Bo")
      tab.type("Their email", "bo@example.com")
      if is_lost { tab.reload() } else { tab.click("Invite") }
      expect warnings_on(tab) == if is_lost { [quoting("Bo")] } else { [] }
    }
  })
}
