# verifiers

A Stet package for runbooks. Each step registers checks that run after a settling delay, and a step
completes only when they pass.
