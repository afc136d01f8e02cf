// Lemmas about where the records lie in a file of summaries.
part of summaries

proof fn one_more_record(file: [u8], chunk: [u8]) {
  require file.size % record_size == 0, chunk.size == record_size
  claim every record: Record {
    has_record(file + chunk, record) == (has_record(file, record) or is_record(chunk, record))
  }
}

proof fn records_are_chunks(file: [u8], record: Record) {
  spec chunks = file.chunks(record_size).remaining()
  claim has_record(file, record) == any chunk in chunks { is_record(chunk, record) }

  prove every at in 0..file.size / record_size { identical(chunks[at], chunk_at(file, at)) } by {
    chunk_is_whole(file, at)
  }
}

proof fn chunk_is_whole(file: [u8], at: Int) {
  require 0 <= at < file.size / record_size
  claim file.chunks(record_size).remaining()[at].size == record_size

  if at > 0 { chunk_is_whole(file[record_size..], at - 1) }
}
