// The two ends of the link. The control console is the ground, and the simulator is the spacecraft.
pub type Side = ground | spacecraft

pub table Side.other(self) -> Side {
  :ground     => :spacecraft
  :spacecraft => :ground
}

claim every side: Side { side.other() != side }
