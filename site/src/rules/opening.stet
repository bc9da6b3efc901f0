// The network that a visitor finds. The first three lines meet at Averne on the hour, and the rest
// are badly out of step.
import ./network { Network }

pub fn lines() -> Network {
  var network = Network()
  network.add(
    [:saltings, :rushey, :brightling, :hollin, :averne, :juniper, :eskby, :vesper, :wyndle],
    1,
  )
  network.add([:galemouth, :kestle, :averne, :ivel, :dunmere, :upfell], 31)
  network.add([:thornby, :corvale, :averne, :fennick], 16)
  network.add([:corvale, :larkfield, :brightling, :quill, :galemouth], 9)
  network.add([:corvale, :marrow, :dunmere, :nettle, :eskby], 51)
  network.add([:galemouth, :pellam, :fennick, :otterly, :eskby], 39)
  network.add([:averne, :otterly, :yarrow, :zennet], 58)
  network
}
