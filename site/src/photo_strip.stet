// A thread's photos, which open in a viewer that can zoom in on a feather.
import icons { Icon }
import uploads
import extra/zoomable { Zoomable }
import widgets/dialog
import ../../share/bird { max_photos }
import ../../src/photos
import ../../src/reading { ShownThread }

action attach(id: Text, file: File) {
  overlap if running

  _ = await uploads.send(file, () => await Server.photos.add(id, file), group: id)
}

pub view PhotoStrip(post: ShownThread) {
  // The viewer goes by id, so that it doesn't jump to another photo when someone removes one.
  var viewed: Text? = none
  live may_add = post.allowed.has(:add_photo) and post.photo_ids.size < max_photos

  if @may_add or not post.photo_ids.is_empty() {
    <div class="photos">
      for i, photo_id in post.photo_ids key photo_id {
        <button class="plain" aria-label="Open photo {i + 1}" on.click={@viewed = photo_id}>
          <img src="/photos/{post.id}/{photo_id}" alt="" loading="lazy"/>
        </button>
      }
      if @may_add {
        <uploads.DropZone class="photo-drop" on.files={for file in value { attach(post.id, file) }}>
          <uploads.FileButton
            accept="image/jpeg,image/png,image/webp,image/gif"
            on.files={for file in value { attach(post.id, file) }}
          >
            <Icon name={icons.camera}/>"Add photos"
          </uploads.FileButton>
          <small class="muted">"Up to 8 MB each. Any location in them is shared too."</small>
        </uploads.DropZone>
      }
    </div>
  }
  <uploads.UploadList group={post.id}/>
  if @viewed is some(photo_id) and post.photo_ids.find(photo_id) is some(index) {
    <Viewer
      post={post}
      index={index}
      on.move={@viewed = post.photo_ids[value]}
      on.close={@viewed = none}
    />
  }
}

view Viewer(post: ShownThread, index: Size, on.move: Size, on.close) {
  live count = post.photo_ids.size

  fn remove(photo_id: Text) {
    if await dialog.confirm("Remove this photo?", accept: "Remove it", is_destructive: true) {
      await Server.photos.remove(post.id, photo_id)
    }
  }

  <dialog.Dialog class="viewer" aria-label="Photos" on.close={on.close()}>
    <div class="row">
      <h2>"Photo {index + 1} of {@count}"</h2>
      if @count > 1 {
        <button class="ghost" on.click={on.move((index + 1) % @count)}>"Next"</button>
      }
      <span class="row end">
        if post.allowed.has(:remove_photo) {
          <button class="ghost" on.click={await remove(post.photo_ids[index])}>
            "Remove photo"
          </button>
        }
        <button autofocus on.click={on.close()}>"Close"</button>
      </span>
    </div>
    <div class="viewer-frame">
      <Zoomable
        label="Photo of the bird"
        fills={true}
        wheel_zooms={true}
        index={index}
        count={@count}
        on.swipe={on.move(value)}
      >
        <img src="/photos/{post.id}/{post.photo_ids[index]}" alt={post.bird.title}/>
      </Zoomable>
    </div>
  </dialog.Dialog>
}
