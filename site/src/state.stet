// The plan that's open. Other files can change it only by calling the functions here.
import ./rules/comparison { compare }
import ./rules/sample
import ./rules/scoring { Measure, Weight, Weights }
import ./rules/tour { Limits }
import ./rules/traffic { Delay, Period }

pub var plan = sample.plan()
pub live columns = compare(@plan)

pub fn set_weight(measure: Measure, weight: Weight) { @plan.weights.set(measure, weight) }

pub fn set_weights(weights: Weights) { @plan.weights = weights }

pub fn set_delay(delay: Delay) { @plan.traffic.delay = delay }

pub fn set_period(period: Period) { @plan.traffic.period = period }

pub fn set_limits(limits: Limits) { @plan.limits = limits }
