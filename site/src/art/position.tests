test "a spot is found again from the sheet" (carton: Carton, face: Face, spot: Spot) {
  if not carton.has_face(face) { return }
  frame = face_frame(carton, face)
  found = frame.spot_at(frame.point_at(spot))
  expect (found.x - spot.x).abs() <= 2 and (found.y - spot.y).abs() <= 2
}
