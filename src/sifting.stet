// Searching, filtering and sorting the list of gaps, which is too long for the page to do it.
import text_search
import extra/data_table { FilterOption, Query, Sort }
import extra/text_order
import ../share/segments { Segment }
import ./dossiers { Listing }
import ./people
import ./state { State }

// ## The search and the filters

// What a query asks for. A filter with nothing checked lets everything through.
pub type Sieve {
  words: List<Text>,
  is_only_overdue: Bool,
  contracts: List<Text>,
  owners: List<Text>,
}

pub spec fn Sieve.is_open(self) -> Bool {
  @words.is_empty() and not @is_only_overdue and @contracts.is_empty() and @owners.is_empty()
}

pub fn Sieve.new(query: Query) -> Sieve {
  claim if query.search == "" and query.filter == "" { result.is_open() }

  Sieve {
    words: query.search_words(),
    is_only_overdue: query.filter_value("overdue") != "",
    contracts: query.filter_values("contract"),
    owners: query.filter_values("each_owner"),
  }
}

// Which of the sieve's tests a row passes, and the names that it was tested under.
pub type Fit { is_found: Bool, has_contract: Bool, has_owner: Bool, owners: List<Text> }

pub fn Fit.passes(self) -> Bool { @is_found and @has_contract and @has_owner }

// It's none for a row that "Only with overdue days" leaves out, which gives the filters no choice.
pub fn Sieve.fit(self, listing: Listing, segment: Segment) -> Fit? {
  claim if @is_open() { result is some(fit) and fit.passes() }

  if @is_only_overdue and segment.timing.overdue_days == 0 { return none }

  owners = each_owner(segment)
  Fit {
    is_found: @words.is_empty() or has_words(listing, segment, @words),
    has_contract: @contracts.is_empty() or @contracts.has(listing.contract),
    has_owner: @owners.is_empty() or owners.any(name => @owners.has(name)),
    owners,
  }
}

fn has_words(listing: Listing, segment: Segment, words: [Text]) -> Bool {
  length = segment.span.length().map(count => "{count} {count.with_commas()}") else ""
  text =
    text_search.fold("{listing.title} {listing.contract} {length} {each_owner(segment).join(" ")}")
  words.all(word => text.contains(word))
}

fn each_owner(segment: Segment) -> List<Text> {
  if segment.owners.is_empty() { ["Nobody"] } else { segment.owners.map(owner => owner.text()) }
}

// ## What the filters offer

// Each contract and owner, and how many of its rows pass the search and the other filter.
pub type Choices { contracts: Map<Text, Int>, owners: Map<Text, Int> }

pub fn Choices.new() -> Choices { Choices { contracts: Map(), owners: Map() } }

pub fn Choices.count(edit self, listing: Listing, fit: Fit) {
  @contracts.get_or_insert(listing.contract, 0) += Int(fit.is_found and fit.has_owner)
  for name in fit.owners {
    @owners.get_or_insert(name, 0) += Int(fit.is_found and fit.has_contract)
  }
}

pub fn Choices.contract_options(self) -> List<FilterOption> { options(@contracts) }

pub fn Choices.owner_options(self) -> List<FilterOption> { options(@owners) }

fn options(counts: Map<Text, Int>) -> List<FilterOption> {
  var found =
    counts.map((value, count) => FilterOption { value, label: "{value} ({count.with_commas()})" })
  text_order.sort_by(edit found, it => it.value)
  found
}

// ## The order

// What the rows can be sorted by, and what the page calls each.
table Column   | field: Str {
  first_day    | "span.first"
  title        | "title"
  contract     | "contract"
  day_count    | "day_count"
  kind         | "kind"
  first_owner  | "each_owner"
  overdue_days | "overdue_days"
  deadline     | "deadline"
}

// This is for a query that names no column, or one that there isn't.
const default_column = Column.first_day

data SortBy { column: Column, is_descending: Bool }

// The order that a query asks for. Every title and name has a rank, so that no row's key need hold
// a text.
pub type Order { sorts: List<SortBy>, ranks: Map<Text, Int> }

pub fn Order.new(db: State, listings: [Listing], query: Query) -> Order {
  var texts = db.people.all().keys().map(id => people.named(db, id).text())
  texts.push("Nobody")
  for listing in listings { texts.extend([listing.title, listing.contract]) }
  text_order.sort_by(edit texts, text => text)

  var ranks = Map<Text, Int>()
  for rank, text in texts { ranks[text] = rank }
  sorts = query.orders(default_column.field).map(sort => SortBy {
    column: Column.all.first_where(it => it.field == sort.field) else default_column,
    is_descending: sort.is_descending,
  })

  Order { sorts, ranks }
}

// A blank goes last in both directions.
pub fn Order.key(self, listing: Listing, segment: Segment) -> List<Int> {
  @sorts.map(sort => {
    value = @value(sort.column, listing, segment) else return Int.max_value()
    if sort.is_descending { -value } else { value }
  })
}

fn Order.value(self, column: Column, listing: Listing, segment: Segment) -> Int? {
  match column {
    :first_day => segment.span.first
    :title => @ranks.get(listing.title)
    :contract => @ranks.get(listing.contract)
    :day_count => segment.span.length()
    :kind => Int(segment.kind)
    :first_owner => @ranks.get(each_owner(segment)[0])
    :overdue_days => segment.timing.overdue_days
    :deadline => segment.timing.deadline
  }
}
