# Flood Model Coupler

A TCP relay that passes water between a river simulation and a lowland simulation, whose time steps and boundary cells differ.
