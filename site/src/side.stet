// Left and right, as the viewer sees them. The field, the sky and a wish each have both.

pub type Side = left | right
