// Searching, filtering and sorting the list of gaps, which is too long for the page to do it.
import text_search
import extra/data_table { FilterOption, Query, Sort }
import extra/text_order
import ../share/segments { Segment }
import ./dossiers { Listing }
import ./people
import ./state { State }

// Says which rows a query asks for, and counts what each of its filters would give.
pub type Sieve { words: List<Text>, is_only_overdue: Bool, contracts: Filter, owners: Filter }

pub spec fn Sieve.is_open(self) -> Bool {
  @words.is_empty()
    and not @is_only_overdue
    and @contracts.checked.is_empty()
    and @owners.checked.is_empty()
}

pub fn Sieve.new(query: Query) -> Sieve {
  claim if query.search == "" and query.filter == "" { result.is_open() }

  Sieve {
    words: query.search_words(),
    is_only_overdue: query.filter_value("overdue") != "",
    contracts: Filter { checked: query.filter_values("contract") },
    owners: Filter { checked: query.filter_values("each_owner") },
  }
}

pub fn Sieve.admit(edit self, listing: Listing, segment: Segment) -> Bool {
  claim @is_open() == (old self).is_open() and (result or not @is_open())

  if @is_only_overdue and segment.timing.overdue_days == 0 { return false }

  names = each_owner(segment)
  is_found = @words.is_empty() or has_words(listing, segment, @words)
  has_contract = @contracts.allows(listing.contract)
  has_owner = names.any(name => @owners.allows(name))
  @contracts.count(listing.contract, is_found and has_owner)
  for name in names { @owners.count(name, is_found and has_contract) }

  is_found and has_contract and has_owner
}

pub fn Sieve.contract_options(self) -> List<FilterOption> { @contracts.options() }

pub fn Sieve.owner_options(self) -> List<FilterOption> { @owners.options() }

// `counts` has each value, and how many of its rows pass the search and the other filters.
data Filter { checked: List<Text>, counts: Map<Text, Int> = Map() }

fn Filter.allows(self, value: Str) -> Bool { @checked.is_empty() or @checked.has(value) }

fn Filter.count(edit self, value: Str, passes: Bool) {
  @counts.get_or_insert(value, 0) += Int(passes)
}

fn Filter.options(self) -> List<FilterOption> {
  var found =
    @counts.map((value, count) => FilterOption { value, label: "{value} ({count.with_commas()})" })
  text_order.sort_by(edit found, it => it.value)
  found
}

fn has_words(listing: Listing, segment: Segment, words: [Text]) -> Bool {
  length = segment.span.length().map(count => "{count} {count.with_commas()}") else ""
  text =
    text_search.fold("{listing.title} {listing.contract} {length} {each_owner(segment).join(" ")}")
  words.all(word => text.contains(word))
}

fn each_owner(segment: Segment) -> List<Text> {
  if segment.owners.is_empty() { ["Nobody"] } else { segment.owners.map(owner => owner.text()) }
}

// The order that a query asks for. Every title and name has a rank, so that no row's key need hold
// a text.
pub type Order { sorts: List<Sort>, ranks: Map<Text, Int> }

pub fn Order.new(db: State, listings: [Listing], query: Query) -> Order {
  var texts = db.people.all().keys().map(id => people.named(db, id).text())
  texts.push("Nobody")
  for listing in listings { texts.extend([listing.title, listing.contract]) }
  text_order.sort_by(edit texts, text => text)

  var ranks = Map<Text, Int>()
  for rank, text in texts { ranks[text] = rank }
  Order { sorts: query.orders("span.first"), ranks }
}

// A blank goes last in both directions.
pub fn Order.key(self, listing: Listing, segment: Segment) -> List<Int> {
  @sorts.map(sort => {
    value = @value(sort.field, listing, segment) else return Int.max_value()
    if sort.is_descending { -value } else { value }
  })
}

fn Order.value(self, field: Str, listing: Listing, segment: Segment) -> Int? {
  match field {
    "title" => @ranks.get(listing.title)
    "contract" => @ranks.get(listing.contract)
    "day_count" => segment.span.length()
    "kind" => Int(segment.kind)
    "each_owner" => @ranks.get(each_owner(segment)[0])
    "overdue_days" => segment.timing.overdue_days
    "deadline" => segment.timing.deadline
    else => segment.span.first
  }
}
