// Even a day of the longest words has fewer letters than this.
const most_letters = 160

test "each dropped letter has a place of its own on the canvas, below the bubbles" {
  for width in [320.0, 390.0, 422.0, 760.0, 1280.0, 3840.0] {
    for height in [170.0, 230.0, 300.0, 500.0, 1900.0] {
      scene = Layout(width, height)
      places = List.filled_by(most_letters, i => scene.litter(i))
      for i, place in places {
        // A tile in the grass is 25 units across.
        expect 12.5 <= place.x <= scene.width - 12.5
        expect scene.bubble(:pip).y + 45.0 <= place.y <= scene.height - 12.5
        expect places[..i].all(other => other.distance_to(place) >= 25.0)
      }
    }
  }
}
