import json { Json }

// The reply of a route that adds something, which gives its id.
pub data Added is Json { id: Int }
