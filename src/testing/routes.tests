// Routes as a client sends them, and those that several files of scenes use.
import json { Json }

pub data TestRoute is Json {
  id: Text,
  steps: List<TestStep>,
  limits: List<TestLimit> = [],
  max_reworks: Int = 0,
}

pub data TestStep { name: Text, group: Text, seconds_per_carrier: Int, seconds_per_sheet: Int }
pub data TestLimit { from: Text, to: Text, max_seconds: Int, on_expiry: OnExpiry }
pub type OnExpiry = scrap | rework_at(Text)

// Times are in seconds.
pub fn step(name: Str, group: Str, per_carrier: Int = 0, per_sheet: Int = 0) -> TestStep {
  TestStep { name, group, seconds_per_carrier: per_carrier, seconds_per_sheet: per_sheet }
}

pub fn limit(from: Str, to: Str, max_seconds: Int, on_expiry: OnExpiry = :scrap) -> TestLimit {
  TestLimit { from, to, max_seconds, on_expiry }
}

// Most routes begin with one of these.
pub const clean = step("clean", "washers", 60)
pub const cut = step("cut", "cutters", 60)

// Glass has to reach coating within 30 minutes of cleaning, or be cleaned again, at most twice. It
// has to reach baking within 2 hours of cleaning, or be scrapped.
pub const panel = TestRoute {
  id: "panel",
  steps: [clean, step("coat", "coaters", per_sheet: 300), step("굽기", "ovens", 600)],
  limits: [limit("clean", "coat", 1_800, :rework_at("clean")), limit("clean", "굽기", 7_200)],
  max_reworks: 2,
}

pub const coated = TestRoute {
  id: "coated",
  steps: [clean, step("coat", "coaters", 1_000)],
  limits: [limit("clean", "coat", 1_800)],
}

// Its second limit starts where the first ends, so trouble at the oven holds it at the coater.
pub const baked = TestRoute {
  id: "baked",
  steps: [clean, step("coat", "coaters", 2_000), step("bake", "ovens", 600)],
  limits: [limit("clean", "coat", 1_200), limit("coat", "bake", 600)],
}

pub const fast = TestRoute {
  id: "fast",
  steps: [step("wash", "washers", 300), step("bake", "ovens", 600)],
  limits: [limit("wash", "bake", 1_800)],
}
