// A simulated real-time kernel that follows the stack resource policy: the earliest deadline runs
// first, all jobs share one byte stack, and a job that has started never waits for a resource.

pub module
