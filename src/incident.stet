// What the harbor reports of a tick, for the fenders, the bills and the news.
import ./quay { Berth, Mooring, Side }

// Something that happened to a boat or a line. A knock's speed is in centimeters per second.
pub type Incident =
  | knock(berth: Berth, side: Side, speed: Size)
  | rub(berth: Berth, side: Side)
  | hang(Berth)
  | jam(Mooring)
  | part(Mooring)

pub spec fn is_rubbed(incidents: [Incident], berth: Berth) -> Bool {
  incidents.has(:rub(berth, :west)) or incidents.has(:rub(berth, :east))
}
