# Drill depth stream merger
A TCP server that merges a drilling rig's sensor streams into a log by depth. SPEC.md describes it.
