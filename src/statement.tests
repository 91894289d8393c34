// What the statement says. main.tests compares whole statements with those in examples/.
import json
import ./drawn_farms { Plot, Terms, lease_for, sound_plots }
import ./rotation { Season }
import ./samples { lease_of, promise, top_field, treatment }
import ./settlement { settle }
import ./tenancy { Field }
import ./treatments { BenefitTable }

test "the statement says when it's the tenant who pays" {
  var lease = lease_of([top_field()])
  lease.promises = [promise(:grow_in(Season { year: 2025 }))]
  lines = text(settle(lease)).lines().map(line => line.words().list().join(" "))
  expect lines.has("Balance -800.00") and lines.has("The tenant pays the owner 800.00")
}

test "the tenant isn't told to pay when nothing is owed" {
  expect text(settle(lease_of([top_field()]))).contains("The owner pays the tenant")
}

test "a percentage is shown in full, beside the cost on the surrendered land" {
  limed = Field {
    ..top_field(),
    surrendered: 5,
    treatments: [treatment("lime", "2025-09-01", 600)],
  }

  var lease = lease_of([limed])
  lease.tables["lime"] = BenefitTable {
    needs_consent: false,
    used_up_by: :year,
    percent_left: [33.33],
  }

  expect text(settle(lease)).contains("lime, 2025-09-01: 33.33% of 300.00 after 0 years")
}

test "the total of the rates is shown beside the shared rent" {
  lease = lease_of([Field { ..top_field(), rent_per_hectare: 8000 }])
  lines = text(settle(lease)).lines().map(line => line.words().list().join(" "))
  expect lines.has("Shared rent, for rates that total 80,000.00 8,000.00")
}

test "a name can't add a line to the statement" {
  forged = Field { ..top_field(), name: "Top\n  Balance 9,999.00" }
  expect text(settle(lease_of([forged]))).count("\n  Balance") == 1
}

// The amounts at the ends of a paragraph's lines, below its heading.
fn printed_amounts(paragraph: Str) -> List<Balance> {
  paragraph.lines()[1..].map(line => {
    amount = line.words().last() else panic("no line is blank")
    json.decode<Balance>(amount.replace(",", ""))
  })
}

test "the statement's lines add up to each balance, and those to the payment" (
  terms: Terms,
  drawn: List<Plot>,
) {
  plots = sound_plots(drawn)
  if plots.all(plot => plot.lost == 0) { return }

  settled = settle(lease_for(terms, plots))
  paragraphs = text(settled).split_text("\n\n").list()
  for i, plot in plots {
    printed = printed_amounts(paragraphs[1 + i])
    if plot.lost == 0 {
      expect printed == []
    } else {
      expect printed.last() == settled.fields[i].totals.due_to_tenant
      expect printed.last() == printed[..printed.size - 1].sum()
    }
  }

  totals = settled.totals
  summary = paragraphs[1 + plots.size]
  expect printed_amounts(summary)
    == [totals.credits, -totals.deductions, totals.due_to_tenant.abs()]
  expect summary.contains("The tenant pays the owner") == (totals.due_to_tenant < 0)

  rent_lines = paragraphs[2 + plots.size].lines().map(line => line.replace(",", ""))
  for field in settled.fields {
    rent = field.yearly_rent
    expect rent_lines.any(
      line => line.contains("{field.name} which was {rent.before} ")
        and line.ends_with(" {rent.after}")
    )
  }
}
