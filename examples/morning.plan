# Four orbits of a small Earth observer.
store camera size 900MB packet 4kB overwrite
store radar  size 400MB packet 2kB protected
store health size 200MB packet 256B protected

observe camera at 10m for 5m rate 8Mbps every 95m times 4
observe radar  at 40m for 4m rate 8Mbps every 95m times 4
observe health at 0s  for 6h20m rate 16kbps

contact Svalbard at 1h20m for 7m rate 12Mbps every 190m times 2
contact Troll    at 2h55m for 6m rate 12Mbps no-uplink
contact Kiruna   at 6h5m  for 9m rate 12Mbps

fade at 1h22m for 20s
