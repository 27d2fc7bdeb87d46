// Why a command was refused. A game is sent the case's name, so these are part of the protocol.
pub type Refusal =
  | wrong_arguments
  | bad_name
  | bad_position
  | bad_loss
  | bad_percent
  | bad_importance
  | bad_deadline
  | bad_facing
  | name_in_use
  | flat_room
  | rooms_overlap
  | too_many_rooms
  | unknown_room
  | unknown_door
  | door_not_between_rooms
  | point_outside_opening
  | too_many_doors
  | too_many_calls
  | listener_outside
