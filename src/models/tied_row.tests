// A row whose cells are tied together by their owners, and a plain model of whose its date is. The
// model is written from the rules' words, and calls none of the program's code.

pub table Group | owner: Text {
  parcel        | "order"
  customer      | ""
  invoice       | "customer"
  order         | "customer"
}

fn Group.above(self) -> Group? { Group.from_name(@owner) }

pub fn plan_with_date_of(owner: Group) -> Text {
  "file,column,treatment,group,owner\n*,day,date,,{owner}\n"
    + Group.all.map(group => "*,{group},identifier,{group},{group.owner}\n").join("")
}

// Other rows have given one value of each group to Ann, and one to Bob. None has named a new one.
pub table Id | cell: Text {
  empty      | ""
  anns       | "1"
  bobs       | "2"
  new        | "3"
}

// It has an id for each group, in order.
pub data Row { ids: List<Id> }

pub fn Row.cells(self) -> List<Text> { @ids.map(id => id.cell) }

fn Row.id(self, group: Group) -> Id { @ids[Int(group)] }

pub fn Row.gives_a_second_owner(self) -> Bool {
  Group.all.any(group => {
    owner = @id(group.above() else return false)
    @id(group) is :anns | :bobs and owner is not :empty and owner != @id(group)
  })
}

// Nobody is :empty.
fn Row.customer_of(self, group: Group) -> Id {
  if @id(group) is :new and group.above() is some(above) { @customer_of(above) } else { @id(group) }
}

// Returns none if the run has to be refused.
pub fn Row.customer_of_date(self, owner: Group) -> Id? {
  upwards = [some(owner), owner.above(), owner.above()?.above()].filter_map(group => group)
  for group in upwards {
    if @customer_of(group) is not :empty { return @customer_of(group) }
  }

  if @id(owner) is not :empty { return :empty }
  filled = Group.all.filter(group => @id(group) is not :empty)
  match Set.of(filled.map(group => @customer_of(group))).keys() {
    [] => :empty
    [agreed] => agreed
    else => none
  }
}
