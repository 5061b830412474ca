// The arithmetic of one second's flow of heat. Each new temperature is a weighted mean of old ones
// (the backward Euler method), so it can't overshoot, however light the ware or fast the air.

// Something that takes `joules_per_degree` in one second, for each degree that whatever touches it
// ends the second above `celsius`.
pub data Pool { joules_per_degree: F64, celsius: F64 }

// Returns the pool that acts as both do. Its temperature is where they'd settle with no other heat.
pub fn Pool.join(self, other: Pool) -> Pool {
  joules_per_degree = @joules_per_degree + other.joules_per_degree
  share = other.joules_per_degree / joules_per_degree
  Pool { joules_per_degree, celsius: @celsius + share * (other.celsius - @celsius) }
}

// Returns the pool as it's felt through a layer that conducts `watts_per_degree`.
pub fn Pool.behind(self, watts_per_degree: F64) -> Pool {
  share = watts_per_degree / (watts_per_degree + @joules_per_degree)
  Pool { joules_per_degree: share * @joules_per_degree, celsius: @celsius }
}

pub fn Pool.joules_to_reach(self, celsius: F64) -> F64 { @joules_per_degree * (celsius - @celsius) }

pub fn Pool.celsius_after(self, joules: F64) -> F64 { @celsius + joules / @joules_per_degree }
