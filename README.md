# time_remaining
Estimates when a job of several weighted stages will finish.
