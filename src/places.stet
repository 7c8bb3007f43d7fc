// Driving times between points on the globe. There's no road map, so they're estimates.
import ./units { Latitude, Longitude, Seconds, Speed, hour }

const earth_radius_km = 6371.0

// A road is taken to be this much longer than a straight line.
const road_factor = 1.3

// In kilometers from the earth's center, so that a distance needs no trigonometry.
pub type Place { x: F64, y: F64, z: F64 }

pub fn Place.new(latitude: Latitude, longitude: Longitude) -> Place {
  (north, east) = (latitude.to_radians(), longitude.to_radians())
  Place {
    x: earth_radius_km * north.cos() * east.cos(),
    y: earth_radius_km * north.cos() * east.sin(),
    z: earth_radius_km * north.sin(),
  }
}

// The line goes through the earth, which shortens it by 0.1% at 1,000 km.
pub fn Place.drive_to(self, other: Place, speed: Speed) -> Seconds {
  claim result >= 0

  (dx, dy, dz) = (@x - other.x, @y - other.y, @z - other.z)
  km = (dx * dx + dy * dy + dz * dz).sqrt() * road_factor
  (km * F64(hour) / F64(speed)).ceil().to_int() else panic("a distance on earth is finite")
}

// A degree at the equator is 111 km, and so 145 km of road.
expect Place(0.0, 0.0).drive_to(Place(0.0, 1.0), 145) / 60 == 59
expect Place(60.0, 179.0).drive_to(Place(60.0, -179.0), 145) / 60 == 59
expect Place(5.0, 5.0).drive_to(Place(5.0, 5.0), 40) == 0
