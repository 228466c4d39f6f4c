test "no ring touches another, or a thicket" {
  for k, site in sites {
    expect sites[..k].all(other => distance(site, other) > 2.8 * ring_radius)
    expect distance(site, nearest_thicket(site)) > thicket_radius + ring_radius
  }
}
