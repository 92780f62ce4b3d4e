// Reads a controller's order code against a catalog, adds the parts that its options need, and
// builds the customer's net price. This is all that other projects can import.
pub module

import ./src/amounts
import ./src/catalog as catalogs
import ./src/configuration
import ./src/decoding
import ./src/items
import ./src/layout
import ./src/lines
import ./src/quoting
import ./src/refusal

// Prices the code, line by line.
pub fn quote(catalog: Catalog, code: Str, terms: Terms) -> Quote fails Refusal | TooLarge {
  claim same as quoting.quote

  quoting.quote(catalog, code, terms)
}

// Works out the code's parts and its rack layout, with no prices.
pub fn configure(catalog: Catalog, code: Str) -> Configuration fails Refusal | TooLarge {
  claim same as configuration.configure

  configuration.configure(catalog, code)
}

// A catalog comes from JSON by `Catalog.read`, or from a Draft by `Catalog.new`.
pub type Catalog = catalogs.Catalog
pub type Draft = catalogs.Draft
pub type Part = catalogs.Part
pub type PartKind = catalogs.PartKind
pub type Group = catalogs.Group
pub type Option = catalogs.Option
pub type Discount = catalogs.Discount
pub type VolumeStep = catalogs.VolumeStep
pub type Threshold = catalogs.Threshold

// A quote and its lines.
pub type Terms = quoting.Terms
pub type Quote = quoting.Quote
pub type Line = lines.Line
pub type Basis = lines.Basis
pub type Span = refusal.Span

// The controller that's quoted.
pub type Configuration = configuration.Configuration
pub type Pick = decoding.Pick
pub type Item = items.Item
pub type Source = items.Source
pub type Bay = layout.Bay
pub type Fitting = layout.Fitting

// Failures.
pub type InvalidCatalog = catalogs.InvalidCatalog
pub type Refusal = refusal.Refusal
pub type Reason = refusal.Reason
pub type TooLarge = amounts.TooLarge

// Exact numbers.
pub type Money = amounts.Money
pub type Price = amounts.Price
pub type Fine = amounts.Fine
pub type Percent = amounts.Percent
pub type PercentOff = amounts.PercentOff
pub type PricePerKg = amounts.PricePerKg
pub type Kilograms = amounts.Kilograms
pub type Watts = amounts.Watts
pub type Count = amounts.Count
pub type Quantity = amounts.Quantity
