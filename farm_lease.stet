// Settles a farm tenancy whose fields are taken back early. This is all that other projects see.

pub module

import ./src/amounts
import ./src/crops
import ./src/land
import ./src/names
import ./src/problems
import ./src/rent
import ./src/results
import ./src/rotation
import ./src/settlement
import ./src/statement
import ./src/tenancy
import ./src/treatments

// Works out what's owed for each field, and the rent for the land that's left.
pub fn settle(lease: Tenancy) -> Settlement fails Problem | TooLarge {
  // The rules that are claimed in src/settlement.stet and src/rules/ hold here too.
  claim never panics
  claim (fails Problem) == (settlement.settle(lease) fails Problem)
  claim if succeeds {
    settlement.settle(lease) returns settled and result == settled
  }

  settlement.settle(lease)
}

// Writes a settlement for people to read, as the command prints it.
pub fn statement_text(settled: Settlement) -> Text { statement.text(settled) }

// What the agent supplies.
pub type Tenancy = tenancy.Tenancy
pub type Field = tenancy.Field
pub type Prepayment = tenancy.Prepayment
pub type Harvest = crops.Harvest
pub type UnharvestedCrop = crops.UnharvestedCrop
pub type StandingCrop = crops.StandingCrop
pub type Treatment = treatments.Treatment
pub type Consent = treatments.Consent
pub type BenefitTable = treatments.BenefitTable
pub type Step = treatments.Step
pub type Promise = rotation.Promise
pub type Crops = rotation.Crops
pub type FieldNames = rotation.FieldNames
pub type Rule = rotation.Rule
pub type Limit = rotation.Limit
pub type Season = rotation.Season

// What `settle` returns.
pub type Settlement = results.Settlement
pub type FieldSettlement = results.FieldSettlement
pub type Totals = results.Totals
pub type Division = land.Division
pub type CropItem = crops.CropItem
pub type TreatmentItem = treatments.TreatmentItem
pub type CountedStep = treatments.CountedStep
pub type Breach = rotation.Breach
pub type PrepaidRent = rent.PrepaidRent
pub type YearlyRent = rent.YearlyRent
pub type RentRates = rent.RentRates

// Why it refuses a tenancy.
pub type Problem = problems.Problem
pub type FieldProblem = problems.FieldProblem
pub type PromiseProblem = problems.PromiseProblem
pub type TooLarge = amounts.TooLarge

// Names and amounts.
pub type Name = names.Name
pub type Balance = amounts.Balance
pub type Money = amounts.Money
pub type Area = amounts.Area
pub type Hectares = amounts.Hectares
pub type Weight = crops.Weight
pub type Tonnes = crops.Tonnes
pub type Percentage = treatments.Percentage
pub type Percent = treatments.Percent
