// Where the viewer is looking, and where her hand is. The pointer and the keys both change these.
import shading { Vec2 }
import extra/gestures { Motion }
import ./viewpoint { Viewpoint }

pub var viewpoint = Viewpoint.new()

// The place on the canvas that the pointer is over, or that the keys have gone to.
pub var hand: Vec2? = none

pub fn resize(window: Vec2) { @viewpoint.resize(window) }

pub fn follow(motion: Motion) { @viewpoint.follow(motion) }

pub fn magnify(scale: F64) { @viewpoint.magnify(scale) }

pub fn keep_in_sight(place: Vec2) { @viewpoint.keep_in_sight(place) }

pub fn set_hand(place: Vec2?) { @hand = place }
