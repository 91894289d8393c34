// Settles farms whose names are typed in different ways. names.tests has the matching by itself.
import unicode
import server/scenarios { run_command }
import ./amounts { Balance }
import ./examples { hill_farm, hill_farm_json, no_agreed_crops }
import ./main { expect_refused, with_tool }
import ./rotation { Limit, Promise, Season }
import ./samples { day, grazed, harvest, lease_of, refusal, standing, top_field }
import ./settlement { settle }
import ./tenancy { Field, Tenancy }

// Its one promise asks for a crop in 2024, and costs 750.00 if the one harvest is of another.
fn small_farm(promised: Str, harvested: Str) -> Tenancy {
  field = Field { ..top_field(), harvests: [harvest(harvested, "2024-08-01")] }
  promise = Promise {
    name: "Crop in 2024",
    crops: [promised],
    rule: :grow_in(Season { year: 2024 }),
    deduction_per_hectare: 75,
  }

  Tenancy { ..lease_of([field]), yearly_rent: 10_000, promises: [promise] }
}

fn tenant_pays(lease: Tenancy) -> Balance { -settle(lease).totals.due_to_tenant }

fn expect_same_crop(promised: Str, harvested: Str) {
  lease = small_farm(promised, harvested)
  expect tenant_pays(lease) == 0
  expect tenant_pays(Tenancy { ..lease, crops: [promised] }) == 0
}

fn expect_same_field(first: Str, second: Str) {
  var lease = small_farm("wheat", "wheat")
  lease.fields[0].name = first
  lease.fields.push(Field { name: second, hectares: 1 })
  expect refusal(lease) == "field \"{second}\": another field has the same name"
}

test "a Greek name matches its capitals" {
  expect_same_crop("Σιτάρι", "ΣΙΤΑΡΙ")
  expect_same_crop("Τσάι", "ΤΣΑΪ")
  expect_same_field("Κάμπος", "ΚΑΜΠΟΣ")
}

test "a Turkish name matches its capitals" {
  expect_same_crop("Mısır", "MISIR")
  expect_same_crop("İncir", "incir")
  expect_same_field("Işık", "IŞIK")
  expect_same_field("Kır", "Kir")
}

test "an accent in another alphabet makes another crop" {
  (promised, harvested) = each(("blé", "BLE"), ("Şalgam", "salgam"), ("лён", "ЛЕН"))
  expect tenant_pays(small_farm(promised, harvested)) == 750
}

// The places in a tenancy that a crop's name is typed.
type Place = agreed | promised | limited | harvested | grazed | standing

// Only the limit is broken, in 2025 and 2026, if the crop is known for the same one in each place.
fn monoculture(name: fn(Place) -> Text) -> Tenancy {
  var lease = small_farm(name(:promised), name(:harvested))
  lease.crops = [name(:agreed)]
  lease.fields[0].unharvested_crops = [grazed(name(:grazed), "2025-08-01")]
  lease.fields[0].standing_crop = standing(name(:standing))
  lease.promises.push(Promise {
    name: "Rest",
    crops: [name(:limited)],
    rule: :at_most(Limit { times: 1, in_years: 2 }),
    deduction_per_hectare: 10,
  })

  lease
}

// How a drawn word is typed: its letters, where it's in capitals, and where its accents are typed
// after their letters.
data Typing { first: u8, rest: List<u8>, capitals: Set<Place>, split: Set<Place> }

// `letters` has each small letter, and then what it becomes in a word that's all capitals.
fn Typing.word(self, letters: Str, is_capitals: Bool) -> Text {
  pairs = letters.words().map(pair => pair.char_list())
  side = if is_capitals { 1 } else { 0 }
  ([@first] + @rest).map(pick => "{pairs[pick % pairs.size][side]}").join("")
}

fn expect_capitals_change_nothing(letters: Str, typing: Typing) {
  var lease = monoculture(place => {
    word = typing.word(letters, typing.capitals.has(place))
    if typing.split.has(place) { unicode.nfd(word) } else { word }
  })

  // The standing crop's 12,000, less two breaches of 100.
  expect tenant_pays(lease) == -11_800
  expect tenant_pays(Tenancy { ..lease, crops: none }) == -11_800

  // Nor can capitals get a field, a promise or a harvest counted twice.
  small = typing.word(letters, false)
  capitals = typing.word(letters, true)
  expect_same_field(small, capitals)

  var twice = copy lease
  twice.promises[0].name = small
  twice.promises[1].name = capitals
  expect settle(twice) fails :in_promise(_, :repeated_name)

  twice = copy lease
  twice.fields[0].harvests.push(harvest(capitals, "2024-08-01"))
  expect settle(twice) fails :in_field(_, :repeated_harvest(_))

  lease.taken_back_on = day("2026-08-15")
  lease.fields[0].harvests.push(harvest(capitals, "2026-08-15"))
  expect settle(lease) fails :in_field(_, :crop_already_harvested(_, _))
}

// Capitals drop an accent, and may gain a diaeresis in its place. The last line is the older
// spelling, whose capitals drop its breathings too.
const greek = """
  αΑ βΒ γΓ δΔ εΕ ζΖ ηΗ θΘ ιΙ κΚ λΛ μΜ νΝ ξΞ οΟ πΠ ρΡ σΣ ςΣ τΤ υΥ φΦ χΧ ψΨ ωΩ
  άΑ έΕ ήΗ ίΙ όΟ ύΥ ώΩ ιΪ υΫ ϊΪ ϋΫ ΐΪ ΰΫ
  ὰΑ ῆΗ ῖΙ ῶΩ ῗΪ ἀΑ ἐΕ ὁΟ ὕΥ ἦΗ ῥΡ ᾷᾼ
  """

test "Greek capitals change no amount, wherever they're typed" (typing: Typing) {
  expect_capitals_change_nothing(greek, typing)
}

const turkish = """
  aA bB cC çÇ dD eE fF gG ğĞ hH ıI iİ jJ kK lL mM nN oO öÖ pP rR sS şŞ tT uU üÜ vV yY zZ âÂ îÎ ûÛ
  """

test "Turkish capitals change no amount, wherever they're typed" (typing: Typing) {
  expect_capitals_change_nothing(turkish, typing)
}

test "a blank Braille cell doesn't make another crop" {
  var lease = hill_farm([(`"crop": "barley"`, `"crop": "barley\u2800"`)])
  if each(false, true) { lease.crops = none }
  expect settle(lease).totals.due_to_tenant == 32_446.81
}

test "no name or reference can be only blanks" with scenarios {
  (name, after, path) = each(
    ("Owner's letter", "", "fields[0].treatments[2].consent.reference"),
    ("Home Field", "", "fields[2].name"),
    ("Clover in 2025", "", "promises[1].name"),
    ("barley", `", "oats", "clover`, "crops[1]"),
  )

  blank = each(" ", `\u2800`, "\u{2800} \u{200b}\u{2800}")
  with_tool(
    () => expect_refused(
      hill_farm_json([(name + after, blank + after)]),
      "\"{path}\": can't be blank",
    )
  )
}

test "a name is printed just as it was typed, in the statement and in the JSON" with scenarios {
  typed = hill_farm_json([
    no_agreed_crops,
    (`["wheat", "barley", "oats"]`, `["Σιτάρι", "barley"]`),
    ("Long Acre", "Işık"),
    (`{"crop": "wheat"`, `{"crop": "σιτάρι"`),
    (`"crop": "wheat"`, `"crop": "ΣΙΤΑΡΙ"`),
  ])

  with_tool(() => {
    lines = run_command("", input: typed).stdout.lines().map(line => line.words().list().join(" "))
    expect lines.has("Işık: 12 ha, 12 ha surrendered, 0 ha retained")
    expect lines.has("Standing ΣΙΤΑΡΙ at 1,087.00 a hectare 13,044.00")
    expect lines.has("The owner pays the tenant 32,446.81")

    as_json = run_command("--json", input: typed).stdout
    expect as_json.contains(`"name": "Işık"`) and as_json.contains(`"crop": "ΣΙΤΑΡΙ"`)
    expect as_json.contains(`"due_to_tenant": 32446.81`)
  })
}
