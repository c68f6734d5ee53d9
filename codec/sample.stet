// One report from a tablet. The units are the caller's, and no field has to rise or stay in a
// range.
pub data Sample { x: i32, y: i32, pressure: i32, tilt_x: i32 = 0, tilt_y: i32 = 0, time: Int }
