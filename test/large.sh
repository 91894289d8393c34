#!/bin/sh
# Runs the built program, $PROGRAM, in an empty folder, on farms far larger than real ones:
# - an estate of 20,000 fields, each with 25 harvests and 10 treatments
# - that estate under a harvest_or_year table
# - that estate with its crops in Greek
# - that estate with its last cost written as 4.000, which is refused
# - one field with a very long history, and as many agreed crops
# - a farm of 200,000 fields that have rents of their own
set -eu

awk 'BEGIN {
  print "{\"first_day\": \"2000-10-01\", \"last_day\": \"2030-09-30\","
  print "\"taken_back_on\": \"2026-04-01\", \"yearly_rent\": 40000000,"
  print "\"prepaid_rent\": [{\"first_day\": \"2026-04-01\", \"last_day\": \"2026-09-30\","
  print "  \"amount\": 20000000}],"
  print "\"tables\": {\"lime\": {\"needs_consent\": false, \"used_up_by\": \"harvest\","
  print "  \"percent_left\": [100, 50]}},"
  print "\"promises\": [{\"name\": \"Rest\", \"crops\": [\"wheat\"], \"deduction_per_hectare\": 10,"
  print "  \"rule\": {\"type\": \"at_most\", \"times\": 23, \"in_years\": 24}}],"
  print "\"fields\": ["
  for (field = 1; field <= 20000; field++) {
    printf "%s{\"name\": \"Field %d\",", (field > 1 ? "," : ""), field
    printf "\"hectares\": 10, \"surrendered\": 5, \"harvests\": ["
    for (year = 2001; year <= 2025; year++)
      printf "%s{\"crop\": \"wheat\", \"date\": \"%d-08-01\"}", (year > 2001 ? "," : ""), year
    printf "], \"treatments\": ["
    for (year = 2016; year <= 2025; year++)
      printf "%s{\"kind\": \"lime\", \"applied_on\": \"%d-09-01\", \"cost\": 400}",
        (year > 2016 ? "," : ""), year
    print "]}"
  }
  print "]}"
}' > estate.json

# Each field gets 500 of rent and 300 for lime, less two breaches of 50.
"$PROGRAM" estate.json > statement
grep -q 'The owner pays the tenant  *14,000,000.00$' statement
"$PROGRAM" --json estate.json > settlement.json
grep -q '"due_to_tenant": 14000000.00' settlement.json

# Under harvest_or_year, only each field's last lime has had no harvest, and so goes by years.
sed 's/"used_up_by": "harvest"/"used_up_by": "harvest_or_year"/' estate.json > either.json
"$PROGRAM" either.json > statement
grep -q 'The owner pays the tenant  *14,000,000.00$' statement
test "$(grep -c 'after 0 years' statement)" = 20000
test "$(grep -c 'after [1-9] harvest' statement)" = 180000

# The promise is in Greek, and every harvest is in its capitals.
sed 's/\["wheat"]/["Σιτάρι"]/; s/"wheat"/"ΣΙΤΑΡΙ"/g' estate.json > greek.json
"$PROGRAM" greek.json > statement
grep -q 'The owner pays the tenant  *14,000,000.00$' statement

# The very last of the costs is written with three places.
sed '/"Field 20000"/s/400}]/4.000}]/' estate.json > thousands.json
code=0
"$PROGRAM" thousands.json > statement 2> refusal || code=$?
test "$code" = 1
grep -qF '"fields[19999].treatments[9].cost": must have at most 2 digits' refusal

# The field has 200,000 crops, each of which is agreed, harvested and grazed on the same day.
awk 'function list(format) {
  for (crop = 1; crop <= 200000; crop++) printf "%s" format, (crop > 1 ? "," : ""), crop
}
BEGIN {
  entry = "{\"crop\": \"Crop %d\", \"date\": \"2025-08-01\"}"
  print "{\"first_day\": \"2000-10-01\", \"last_day\": \"2030-09-30\","
  print "\"taken_back_on\": \"2026-04-01\", \"yearly_rent\": 1000, \"crops\": ["
  list("\"crop %d\"")
  print "], \"promises\": [{\"name\": \"Rest\", \"crops\": [\"crop 7\"],"
  print "  \"deduction_per_hectare\": 10,"
  print "  \"rule\": {\"type\": \"at_most\", \"times\": 0, \"in_years\": 1}}],"
  print "\"fields\": [{\"name\": \"Trials\", \"hectares\": 10, \"surrendered\": 5, \"harvests\": ["
  list(entry)
  print "], \"unharvested_crops\": ["
  list(entry)
  print "]}]}"
}' > trials.json

"$PROGRAM" trials.json > statement
grep -q 'The tenant pays the owner  *50.00$' statement

# Of 200,000 fields, half have a fixed rent of 10, and half have rates that total 15,150,000. Each
# surrenders a third of its area, so that there are spare cents to give out.
awk 'BEGIN {
  print "{\"first_day\": \"2000-10-01\", \"last_day\": \"2030-09-30\","
  print "\"taken_back_on\": \"2026-04-01\", \"yearly_rent\": 4000000,"
  print "\"prepaid_rent\": [{\"first_day\": \"2026-04-01\", \"last_day\": \"2026-09-30\","
  print "  \"amount\": 2000000}], \"fields\": ["
  for (field = 1; field <= 100000; field++) {
    printf "%s{\"name\": \"Yard %d\", \"hectares\": 3, \"surrendered\": 1, \"fixed_rent\": 10},\n",
      (field > 1 ? "," : ""), field
    printf "{\"name\": \"Field %d\", \"hectares\": 3, \"surrendered\": 1,", field
    printf "\"rent_per_hectare\": %d}\n", field % 100 + 1
  }
  print "]}"
}' > rents.json

# Each fixed rent falls by 3.33 and the shared rent by 1,000,000, and half of that is refunded.
"$PROGRAM" rents.json > statement
grep -q 'Shared rent, for rates that total 15,150,000.00  *3,000,000.00$' statement
grep -q 'The owner pays the tenant  *666,500.00$' statement
"$PROGRAM" --json rents.json > settlement.json
grep -q '"reduction": 1333000.00' settlement.json
