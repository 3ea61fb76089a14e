// Two buyers may have the same name, so each is shown with their email address.
import ../../share/names { with_email }
import ../../src/people { Person }

pub data Buyer { name: Text, email: Text }

pub fn Buyer.label(self) -> Text { with_email(@name, @email) }

pub view BuyerName(buyer: Buyer) {
  <span class="two-lines">"{buyer.name} " <small class="email">{buyer.email}</small></span>
}

// The addresses are kept with the accounts, so the office's screens get them apart from the orders.
pub type Directory { emails: Map<Text, Text> }

pub fn Directory.new(everyone: [Person]) -> Directory {
  Directory { emails: Map.of(everyone, person => (person.id, person.email)) }
}

// A page can be two seconds late in hearing of an invitation, and has no address until then.
pub fn Directory.buyer(self, id: Str, name: Str) -> Buyer {
  Buyer { name, email: @emails.get(id) else "" }
}
