// Lays the stages' values out in one list, as the search needs them.
//
// The unknowns are the logarithms of those values, so the search can't make one negative.
import ./chain { Stage }

// The list has the stages from the plate down, and each stage's values in this order.
pub type Field = capacity | knee | conductance | floor | start

pub const values_per_stage = Field.all.size

pub fn index_of(stage: Size, field: Field) -> Size { stage * values_per_stage + Int(field) }

pub fn stages_of<T: Float>(values: [T]) -> List<Stage<T>> {
  List.filled_by(values.size / values_per_stage, i => {
    Stage {
      capacity: values[index_of(i, :capacity)],
      knee: values[index_of(i, :knee)],
      conductance: values[index_of(i, :conductance)],
      floor: values[index_of(i, :floor)],
      start: values[index_of(i, :start)],
    }
  })
}

pub fn values_of(stages: [Stage<F64>]) -> List<F64> {
  stages.flat_map(stage => Field.all.map(field => value_of(stage, field)))
}

fn value_of(stage: Stage<F64>, field: Field) -> F64 {
  match field {
    :capacity => stage.capacity
    :knee => stage.knee
    :conductance => stage.conductance
    :floor => stage.floor
    :start => stage.start
  }
}

pub fn from_stages(stages: [Stage<F64>]) -> List<F64> { values_of(stages).map(value => value.ln()) }

pub fn to_stages(logs: [F64]) -> List<Stage<F64>> { stages_of(logs.map(value => value.exp())) }
