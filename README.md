# Pig Run Replay Service

An HTTP service that replays the pressure logs from a pipeline's stations, to find where and when a
pig passed. SPEC.md describes it.
