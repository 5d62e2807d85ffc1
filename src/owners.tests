fn shop() -> Owners {
  var owners = Owners.new()
  owners.declare("parcel", "order")
  owners.declare("order", "customer")
  owners.link("parcel", "p1", "o1", RunId(1), :refuse)
  owners.link("order", "o1", "ann", RunId(1), :refuse)
  owners
}

test "a chain of owners leads to the customer" {
  owners = shop()
  (group, value) = each(("parcel", "p1"), ("order", "o1"), ("customer", "ann"))
  expect owners.customer_of(group, value) == Customer { group: "customer", id: "ann" }
  expect owners.customer_of("order", "o2") is none
}

test "a value has one owner in an export, and another in the next only if that's accepted" {
  var owners = shop()
  owners.link("order", "o1", "ann", RunId(1), :refuse)
  expect owners.link("order", "o1", "bob", RunId(1), each(NewOwners.all)) fails Refusal { .. }
  expect owners.link("order", "o1", "bob", RunId(2), :refuse) fails Refusal { .. }
  owners.link("order", "o1", "bob", RunId(2), :accept)
  expect owners.customer_of("parcel", "p1")?.id == "bob"
}

test "an export may name an owner that its earlier rows left empty" {
  var owners = shop()
  for customer in ["", "bob", ""] { owners.link("order", "o2", customer, RunId(2), :refuse) }
  expect owners.customer_of("order", "o2")?.id == "bob"
}

test "an empty cell belongs to nobody" {
  var owners = shop()
  for customer in ["ann", "bob"] { owners.link("order", "", customer, RunId(1), :refuse) }
  expect owners.customer_of("order", "")?.id == ""
}

test "a group is owned by one other group, and never by itself" {
  var owners = shop()
  owners.declare("order", "customer")
  expect owners.declare("order", "supplier") fails Refusal {
    message: "the group order is already owned by the group customer",
  }

  expect owners.declare("customer", each("customer", "order", "parcel")) fails Refusal {
    message: "the group customer would own itself",
  }
}
