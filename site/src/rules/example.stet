// The budgets that someone can start from. The example's figures are invented.
import ./budget { Allowance, Budget, Contribution, Kind, Row }
import ./combining { Sign }
import ./corrections { Correction, Target }
import ./units { Amount, Id, Share }

const temperature = 101
const pressure = 102
const floor = 103

pub fn blank() -> Budget {
  Budget {
    title: "New budget",
    limit: 1,
    causes: Map.of([(1, "Temperature")], it => it),
    next_id: 2,
  }
}

pub fn scanner() -> Budget {
  lens_model = stage([(:fixed, 85), (:cause(pressure), 70)])
  alignment = stage([(:fixed, 90), (:contribution(15), 99.9)])
  rows = [
    row(1, none, "Wafer stage", "Stages", :group, :open(0.9)),
    row(2, 1, "Servo error", "", random(0.42), :open(0.45)),
    row(3, 1, "Encoder grid", "", fixed(0.18), :locked(0.2)),
    row(4, 1, "Table expansion", "Thermal", shared(temperature, :plus, 0.46), :open(0.4)),
    row(5, 1, "Base frame shake", "", shared(floor, :plus, 0.22), :open(0.25)),
    row(6, none, "Reticle stage", "Stages", :group, :open(0.5)),
    row(7, 6, "Clamp slip", "", random(0.25), :open(0.65)),
    row(8, 6, "Reticle heating", "Thermal", shared(temperature, :minus, 0.31), :open(0.35)),
    row(9, 6, "Support shake", "", shared(floor, :minus, 0.09), :open(0.1)),
    row(10, none, "Lens model", "Optics", lens_model, :open(0.65)),
    row(11, 10, "Lens distortion", "", fixed(1.6), :locked(1.8)),
    row(12, 10, "Air index drift", "", shared(pressure, :plus, 0.8), :open(0.9)),
    row(13, 10, "Lens heating", "Thermal", shared(temperature, :plus, 0.2), :open(0.22)),
    row(14, none, "Wafer alignment", "Metrology", alignment, :open(0.4)),
    row(15, 14, "Load offset", "Handling", random(120), :open(150)),
    row(16, 14, "Wafer warp", "Handling", fixed(2.1), :open(2.4)),
    row(17, none, "Alignment sensor", "Metrology", :group, :locked(0.4)),
    row(18, 17, "Sensor noise", "", random(0.3), :open(0.32)),
    row(19, 17, "Mark asymmetry", "", fixed(0.06), :open(0.08)),
  ]
  causes = [(temperature, "Temperature"), (pressure, "Air pressure"), (floor, "Floor vibration")]

  Budget {
    title: "Scanner overlay",
    limit: 1.6,
    causes: Map.of(causes, it => it),
    rows: Map.of(rows, it => it),
    order: rows.map(((id, _)) => id),
    next_id: 200,
  }
}

fn row(id: Id, parent: Id?, name: Str, team: Str, kind: Kind, allowance: Allowance) -> (Id, Row) {
  (id, Row { name, kind, parent, team, allowance })
}

fn fixed(size: Amount) -> Kind { :contribution(Contribution { source: :fixed, size }) }

fn random(size: Amount) -> Kind { :contribution(Contribution { source: :random, size }) }

fn shared(cause: Id, sign: Sign, size: Amount) -> Kind {
  :contribution(Contribution { source: :shared(cause, sign), size })
}

fn stage(shares: [(Target, Share)]) -> Kind {
  :stage(Correction { shares: Map.of(shares, it => it) })
}
