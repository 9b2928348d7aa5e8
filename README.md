# Rover Channels by Name

A TCP broker that unpacks tightly packed rover telemetry, and gives each subscriber just the named measurements that it wants.
