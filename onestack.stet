// A simulated real-time kernel that follows the stack resource policy: the earliest deadline runs
// first, all jobs share one byte stack, and a job that has started never waits for a resource.

pub module

import ./core/declarations

pub type Ticks = declarations.Ticks
pub type JobId = declarations.JobId
pub type Job = declarations.Job
pub type Declarations = declarations.Declarations
pub type DeclarationError = declarations.DeclarationError
