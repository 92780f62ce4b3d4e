// Reads a controller's order code against a catalog, adds the parts that its options need, and
// builds the customer's net price. This is all that other projects can import.
pub module

import ./src/amounts
import ./src/catalog as catalogs
import ./src/configuration
import ./src/decoding
import ./src/entries as order_entries
import ./src/items
import ./src/layout
import ./src/lines
import ./src/ordering
import ./src/parts_list
import ./src/quoting
import ./src/refusal
import ./src/warning

// Prices the code, line by line.
pub fn quote(catalog: Catalog, code: Str, terms: Terms) -> Quote fails Refusal | TooLarge {
  claim same as quoting.quote

  quoting.quote(catalog, code, terms)
}

// Prices all of an order or none of it. `terms` has the customer's discounts, and the volume
// discount follows them. An entry's line number is its place in the list, from 1.
pub fn quote_order(catalog: Catalog, entries: [Entry], terms: Terms) -> OrderQuote
    fails FaultyOrder | EmptyOrder | TooLarge {
  claim same as ordering.quote_order

  ordering.quote_order(catalog, entries, terms)
}

// The same for an order's text, in which each line has a quantity, one space or tab, and a code.
pub fn quote_order_text(catalog: Catalog, source: [u8], terms: Terms) -> OrderQuote
    fails FaultyOrder | EmptyOrder | TooLarge {
  claim same as ordering.quote_order_text

  ordering.quote_order_text(catalog, source, terms)
}

// Works out the code's parts and its rack layout, with no prices.
pub fn configure(catalog: Catalog, code: Str) -> Configuration fails Refusal | TooLarge {
  claim same as configuration.configure

  configuration.configure(catalog, code)
}

// A catalog comes from JSON by `Catalog.read`, or from a Draft by `Catalog.new`.
pub type Catalog = catalogs.Catalog
pub type Draft = catalogs.Draft
pub type Part = catalogs.Part
pub type PartKind = catalogs.PartKind
pub type Group = catalogs.Group
pub type Option = catalogs.Option
pub type Discount = catalogs.Discount
pub type VolumeStep = catalogs.VolumeStep
pub type Threshold = catalogs.Threshold

// A quote and its lines.
pub type Terms = quoting.Terms
pub type Quote = quoting.Quote
pub type Line = lines.Line
pub type Basis = lines.Basis
pub type Span = refusal.Span

// An order and its prices.
pub type Entry = order_entries.Entry
pub type EntryQuantity = order_entries.EntryQuantity
pub type LineNumber = order_entries.LineNumber
pub type OrderQuote = ordering.OrderQuote
pub type Row = ordering.Row
pub type PartTotal = parts_list.PartTotal

// The controller that's quoted.
pub type Configuration = configuration.Configuration
pub type Pick = decoding.Pick
pub type Item = items.Item
pub type Source = items.Source
pub type Bay = layout.Bay
pub type Fitting = layout.Fitting
pub type Warning = warning.Warning

// Failures.
pub type InvalidCatalog = catalogs.InvalidCatalog
pub type Refusal = refusal.Refusal
pub type Reason = refusal.Reason
pub type TooLarge = amounts.TooLarge
pub type FaultyOrder = ordering.FaultyOrder
pub type Fault = ordering.Fault
pub type Problem = ordering.Problem
pub type EmptyOrder = ordering.EmptyOrder

// Exact numbers.
pub type Money = amounts.Money
pub type Price = amounts.Price
pub type Fine = amounts.Fine
pub type Percent = amounts.Percent
pub type PercentOff = amounts.PercentOff
pub type PricePerKg = amounts.PricePerKg
pub type Kilograms = amounts.Kilograms
pub type Watts = amounts.Watts
pub type Count = amounts.Count
pub type Quantity = amounts.Quantity
