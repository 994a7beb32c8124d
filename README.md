# cpustat

A package that tells a monitoring agent how much a group of processes is being throttled by its
processor quota.
