// Writes a settlement for people to read, with the working beside each amount.
import unicode
import ./amounts { Balance, Hectares, money }
import ./land { Division }
import ./results { FieldSettlement, Settlement }
import ./treatments { TreatmentItem }

type Row = List<Text>

pub fn text(settled: Settlement) -> Text {
  var rows: List<Row> = [["Settlement for land taken back on {settled.taken_back_on}"], []]
  for field in settled.fields {
    rows.append(field_rows(field))
    rows.push([])
  }

  rows.append(farm_rows(settled))
  rows.push([])
  rows.append(rent_rows(settled))
  unicode.format_table(rows, [:left, :right])
}

fn field_rows(field: FieldSettlement) -> List<Row> {
  var rows: List<Row> = [["{field.name}: {areas(field.hectares)}"]]
  if field.hectares.surrendered == 0 { return rows }

  rows.push(row("Prepaid rent refunded", field.rent_refund))
  if field.standing_crop is some(item) {
    rows.push(row("Standing {item.crop} at {money(item.per_hectare)} a hectare", item.value))
  }

  for item in field.treatments {
    rows.push(row("{item.kind}, {item.applied_on}: {working(item)}", item.value))
  }

  for breach in field.breaches {
    rows.push(row("Promise broken in {breach.year}: {breach.promise}", -breach.deduction))
  }

  rows.push(row("Balance", field.totals.due_to_tenant))
  rows
}

fn working(item: TreatmentItem) -> Text {
  if item.lacks_consent { return "the owner's consent isn't recorded" }

  age = match item.used_up_by {
    :harvest => item.steps.with_noun("harvest", "harvests")
    :harvest_or_standing_crop => item.steps.with_noun("crop", "crops")
    :year => item.steps.with_noun("year", "years")
  }

  percent = item.percent_left.text().without_trailing_zeros()
  "{percent}% of {money(item.surrendered_cost)} after {age}"
}

fn farm_rows(settled: Settlement) -> List<Row> {
  due = settled.totals.due_to_tenant
  [
    ["All fields: {areas(settled.hectares)}"],
    row("Credits", settled.totals.credits),
    row("Deductions", -settled.totals.deductions),
    row(
      if due >= 0 { "The owner pays the tenant" } else { "The tenant pays the owner" },
      due.abs(),
    ),
  ]
}

fn rent_rows(settled: Settlement) -> List<Row> {
  var rows: List<Row> = [["Rent"], row("Yearly rent before", settled.yearly_rent.before)]
  if settled.rent_rates is some(rates) {
    rows.push(row("  Shared rent, for rates that total {money(rates.total)}", rates.shared))
  }

  rows.push(row("Yearly rent for the land that's left", settled.yearly_rent.after))
  for field in settled.fields {
    rent = field.yearly_rent
    rows.push(row("  {field.name}, which was {money(rent.before)}", rent.after))
  }

  prepaid = settled.prepaid_rent
  rows.push(row("Unused prepaid rent, before the refund", prepaid.unused))
  rows.push(row("Prepaid rent that still stands for that land", prepaid.carried_forward))
  rows
}

fn row(label: Str, amount: Balance) -> Row { ["  {label}", money(amount)] }

fn areas(land: Division) -> Text {
  "{area(land.original)}, {area(land.surrendered)} surrendered, {area(land.retained)} retained"
}

fn area(hectares: Hectares) -> Text { "{hectares.text().without_trailing_zeros()} ha" }
