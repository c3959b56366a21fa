# autosampler
Supervises a lab autosampler's batch of injections. SPEC.md says what it's for.
