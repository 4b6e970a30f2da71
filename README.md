# Weighing cargo by waterline

An HTTP service that guides a marine surveyor through a draft survey, and works out the cargo's
weight.
