# onestack

A simulated real-time kernel in which all jobs share one byte stack. SPEC.md says what it's for.
