// Follows an image that's no longer with the sidecar that it was recorded with.
//
// A record goes with a sidecar. So when an image moves off alone, or its sidecar is deleted or not
// yet made, its entry is handed over to the picture that it's in now. The rest of the record stays.
import ./album { File }
import ./camera_names
import ./digest { Digest }
import ./history { History }
import ./image_records
import ./journal { ImageRecord, Journal, Record }
import ./names
import ./parted

// An image in a record that no picture has.
pub data Taken { name: Text, suffix: Text }

// These go by the picture's position.
pub data Changes { records: Map<Int, Record> = Map(), taken: Map<Int, List<Taken>> = Map() }

// A record, and the position of the picture that has it.
data Holder { name: Text, record: read Record, owner: Int? }

// A file in a holder's record, or in a picture, by the position of either.
data Place { at: Int, suffix: Text }

data Entry { place: Place, is_missing: Bool }

// An image that isn't in its picture's record.
data Seeker { place: Place, file: read File, is_awaited: Bool }

// How an image can be the one in an entry, from the surest way to the least sure.
type Fit = in_place | moved | renamed | moved_and_touched | renamed_and_touched | edited | copied

// The entry that each file gets, and the picture that each missing image was found in.
data Pairing { sources: Map<Place, Place> = Map(), found: Map<Place, Int> = Map() }

pub fn find(histories: [History], journal: Journal, awaited: image_records.Index) -> Changes {
  if journal.pictures.is_empty() { return Changes {} }
  var changes = follow_images(histories, journal, awaited)
  changes.follow_sidecars(histories, journal)
  changes
}

fn follow_images(histories: [History], journal: Journal, awaited: image_records.Index) -> Changes {
  seekers = seekers_among(histories, awaited)
  if seekers.is_empty() { return Changes {} }

  holders = holders_among(histories, journal)
  var pairing = pair_images(seekers, holders, histories)
  for place, source in copy pairing.sources {
    pairing.add_companions(place.at, source.at, holders, histories)
  }

  pairing.changes(holders, histories)
}

// A sidecar may join its images after they were handed over, and then lose its note to an undo in
// their folder. It's still known by them and by its corrected modification time.
fn Changes.follow_sidecars(edit self, histories: [History], journal: Journal) {
  owned = Set.of(histories.filter_map(each => each.recorded_as))
  var givers = Map<Digest, Text>()
  for name, record in journal.pictures {
    if owned.has(name) or not record.has_handed_over() or not record.has_sidecar() { continue }
    for digest in record.digests() { givers[digest] = name }
  }

  for at, each in histories {
    name = each.picture.digests().filter_map(digest => givers.get(digest)).first() else continue
    giver = journal.pictures[name]
    if each.record is some(own) { _ = @records.get_or_insert(at, own) }
    edit record = @records.get(at) else continue
    for file in each.picture.files {
      suffix = each.picture.suffix_of(file)
      if names.is_sidecar(suffix)
          and not each.picture.has_made_sidecar(file.path)
          and giver.gave_exact_file_time(file.stat.modified)
          and giver.files.get(suffix) is some(entry) {
        _ = record.files.get_or_insert(suffix, entry)
      }
    }
  }
}

fn seekers_among(histories: [History], awaited: image_records.Index) -> List<Seeker> {
  var seekers = List<Seeker>()
  for at, each in histories {
    for file in each.picture.files {
      if each.has_record_of(file) or not file.is_image() { continue }
      missed = parted.find(awaited, file, each)
      if missed?.path == file.path { continue }
      place = Place { at, suffix: each.picture.suffix_of(file) }
      seekers.push(Seeker { place, file, is_awaited: missed is not none })
    }
  }

  seekers
}

fn holders_among(histories: [History], journal: Journal) -> List<Holder> {
  var holders = List<Holder>()
  for at, each in histories {
    if each.record is some(record) {
      holders.push(Holder { name: each.picture.name, record, owner: at })
    }
  }

  owned = Set.of(histories.filter_map(each => each.recorded_as))
  for name, record in journal.pictures {
    if not owned.has(name) { holders.push(Holder { name, record, owner: none }) }
  }

  holders
}

fn Holder.lacks(self, suffix: Str, histories: [History]) -> Bool {
  @owner is not some(at) or histories[at].picture.lacks_file(suffix)
}

fn pair_images(seekers: [Seeker], holders: [Holder], histories: [History]) -> Pairing {
  digests = Set.of(seekers.filter_map(seeker => seeker.file.digest))
  var entries = List<Entry>(), images = List<ImageRecord>()
  for at, holder in holders {
    for suffix, file in holder.record.files {
      if not names.is_image(suffix) or file.is_elsewhere { continue }
      is_missing = holder.lacks(suffix, histories)
      if not is_missing and not file.digests.any(digest => digests.has(digest)) { continue }
      entries.push(Entry { place: Place { at, suffix }, is_missing })
      images.push(image_records.of(holder.name + suffix, file, holder.record))
    }
  }

  index = image_records.Index.new(images)
  var pairing = Pairing {}
  for fit in Fit.all {
    for seeker in seekers {
      if pairing.sources.has(seeker.place) { continue }
      taker = histories[seeker.place.at]
      at = index.suspects(seeker.file, taker.original).first_where(at => {
        is_free = entries[at].is_missing and not pairing.found.has(entries[at].place)
        (is_free or fit is :copied) and seeker.fits(fit, images[at], taker)
      }) else continue

      pairing.sources[seeker.place] = entries[at].place
      if fit is not :copied { pairing.found[entries[at].place] = seeker.place.at }
    }
  }

  pairing
}

fn Seeker.fits(self, fit: Fit, image: ImageRecord, taker: History) -> Bool {
  picture = taker.picture
  has_given_file_time = image.gave_rounded_file_time(@file.stat.modified)

  // A picture with an uncorrected sidecar of its own is otherwise just a duplicate.
  if not picture.sidecars.is_empty() and not taker.was_corrected() and not has_given_file_time {
    return false
  }

  is_unchanged = image_records.is_unchanged(image, @file, taker)
  is_only = not image.file.has_duplicate
  has_time = has_given_file_time or (is_only and @file.stat.modified == image.file.modified)
  has_file_name = names.file_name(@file.path) == names.file_name(image.path)
  match fit {
    :in_place => is_unchanged and @file.path == image.path
    :moved => is_unchanged and has_time and has_file_name
    :renamed => is_unchanged and has_time
    :moved_and_touched => is_unchanged and is_only and has_file_name
    :renamed_and_touched => is_unchanged and is_only
    :edited => @file.path == image.path and image_records.has_exif_of(image, taker)
    :copied => is_unchanged and has_given_file_time and not @is_awaited
  }
}

// A picture that gets an image from a record also gets the entries of the files that came with it.
fn Pairing.add_companions(
  edit self,
  taker: Int,
  giver: Int,
  holders: [Holder],
  histories: [History],
) {
  (picture, holder) = (histories[taker].picture, holders[giver])
  is_whole = picture.name == holder.name
    or holder.record.files.all(
      (suffix, file) => file.is_elsewhere or not picture.lacks_image(suffix)
    )

  for suffix, recorded in holder.record.files {
    (place, source) = (Place { at: taker, suffix }, Place { at: giver, suffix })
    if recorded.is_elsewhere or @sources.has(place) or @found.has(source) { continue }
    if histories[taker].record is some(own) and own.files.has(suffix) { continue }

    file = picture.files.first_where(each => picture.suffix_of(each) == suffix)
    if file is none and names.is_image(suffix) { continue }

    is_missing = holder.lacks(suffix, histories)
    if (is_whole and is_missing)
        or (file is some(present) and holder.record.explains(suffix, present.stat.modified)) {
      @sources[place] = source
      if is_missing and names.is_image(suffix) { @found[source] = taker }
    }
  }
}

fn Pairing.changes(self, holders: [Holder], histories: [History]) -> Changes {
  var changes = Changes {}
  for place, source in @sources {
    (taker, giver) = (histories[place.at], holders[source.at].record)
    edit record =
      changes.records.get_or_insert_by(place.at, () => taker.record else first_record(taker, giver))
    record.files[place.suffix] = giver.files[source.suffix]
    record.lacks_times = record.lacks_times or giver.lacks_times
    for time in giver.written { _ = record.written.push_unique(time) }
  }

  for source, taker in @found {
    holder = holders[source.at]
    if holder.owner is some(at) {
      changes.records.get_or_insert(at, holder.record).files[source.suffix].is_elsewhere = true
    } else {
      changes.taken.get_or_insert(taker, [])
        .push(Taken { name: holder.name, suffix: source.suffix })
    }
  }

  changes
}

// The picture keeps its own time, and its own camera if that isn't the record's.
fn first_record(taker: History, giver: Record) -> Record {
  var record = Record {
    own_camera: taker.picture.stated_camera,
    original: taker.original,
    is_from_exif: history.began_with_exif(taker.picture, none),
  }

  if camera_names.picture_fits(taker.picture, giver.own_camera) {
    (record.own_camera, record.counted_as) = (giver.own_camera, giver.counted_as)
    if giver.original == taker.original or giver.pending == :restored {
      record.pending = giver.pending
    }
  }

  record
}
