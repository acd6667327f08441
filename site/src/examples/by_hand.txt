# 200 uploads, few enough to check by hand.
# Try changing a count or an edge.

server old
edges  100ms  1s  inf
          60  39    1

server new
le     200ms  500ms  inf
          80    100  100
