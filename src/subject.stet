// What the caller says about the person or thing that's assessed, apart from its history.

pub data Subject { facts: [Text] = [] }
