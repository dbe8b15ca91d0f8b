// A simulated real-time kernel that follows the stack resource policy: the earliest deadline runs
// first, all jobs share one byte stack, and a job that has started never waits for a resource.

pub module

import ./analysis/analysis
import ./core/declarations
import ./core/kernel
import ./core/ticks
import ./simulation/arrivals
import ./simulation/report
import ./simulation/simulator

pub type Ticks = ticks.Ticks
pub const max_ticks = ticks.max_ticks

// Declaring a system.
pub type Declarations = declarations.Declarations
pub type DeclarationError = declarations.DeclarationError
pub type Gap = declarations.Gap
pub type HoldLimit = declarations.HoldLimit
pub type Job = declarations.Job
pub type JobId = declarations.JobId
pub type Need = declarations.Need
pub type Resource = declarations.Resource
pub type ResourceId = declarations.ResourceId
pub type Timing = declarations.Timing

// Running it, one call at a time.
pub type Kernel = kernel.Kernel
pub type Refusal = kernel.Refusal
pub type Run = kernel.Run

// Simulating a whole workload.
pub type Action = simulator.Action
pub type Arrival = arrivals.Arrival
pub type Fault = simulator.Fault
pub type JobReport = report.JobReport
pub type Report = report.Report
pub type Simulation = simulator.Simulation

// Checking whether a deadline can ever be missed.
pub type Analysis = analysis.Analysis
pub type Blocker = analysis.Blocker
pub type JobAnalysis = analysis.JobAnalysis
pub type MarkedBlocker = analysis.MarkedBlocker
pub type MissingTiming = analysis.MissingTiming
pub type Verdict = analysis.Verdict
