expect find(Set.of(Span.all)).size == Place.all.size
expect find(Set()).keys() == [:port, :tarn]

test "a route may be long, and a ring with no generator has none" {
  routes = find(Set.of([Span.kp, :kl, :il, :ij, :de, :dg, :gh, :eh]))
  expect routes.get(:juniper) == [:ij, :il, :kl, :kp]
  expect Set.of(routes.keys())
    == Set.of([Place.port, :tarn, :kelpie, :lantern, :ironwell, :juniper])
}
