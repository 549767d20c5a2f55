// Something that's wrong with a file. `offset` is the byte that the report points to.
pub data Problem { offset: Size, message: Text }
