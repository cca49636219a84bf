# Following bags between beams
A server that follows suitcases along an airport's conveyors by belt travel and light beams, and tells maintenance staff where they slip, bunch or vanish.
