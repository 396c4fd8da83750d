# Helps the scripts to make a folder of pictures and look at it.
import os
import struct
import subprocess
import time as clock
import xml.etree.ElementTree as ElementTree
from datetime import datetime

PROGRAM = os.environ["PROGRAM"]
EXIF = "http://ns.adobe.com/exif/1.0/"
SIDECAR = """<?xpacket begin="\ufeff" id="W5M0MpCehiHzreSzNTczkc9d"?>
<x:xmpmeta xmlns:x="adobe:ns:meta/">
 <rdf:RDF xmlns:rdf="http://www.w3.org/1999/02/22-rdf-syntax-ns#">
  <rdf:Description rdf:about="" xmlns:exif="{exif}"
    xmlns:tiff="http://ns.adobe.com/tiff/1.0/"
    xmlns:crs="http://ns.adobe.com/camera-raw-settings/1.0/"
   tiff:Model="{camera}" exif:DateTimeOriginal="{time}"{settings}/>
 </rdf:RDF>
</x:xmpmeta>
<?xpacket end="w"?>"""
SETTINGS = "".join(f'\n   crs:Setting{number}="+0.50"' for number in range(150))
SUFFIXES = [".CR3", ".JPG", ".xmp"]


def shoot(name, camera, time):
    os.makedirs(os.path.dirname(name), exist_ok=True)
    sidecar = SIDECAR.format(exif=EXIF, camera=camera, time=time.isoformat(), settings=SETTINGS)
    for suffix, contents in zip(SUFFIXES, [f"raw {name}", f"preview {name}", sidecar]):
        with open(name + suffix, "wb") as file:
            file.write(os.fsencode(contents))


def tiff(time):
    entries = [(0x010F, "B&H"), (0x0110, 'The "One"'), (0x9003, f"{time:%Y:%m:%d %H:%M:%S}")]
    directory, values = b"II*\0" + struct.pack("<IH", 8, len(entries)), b""
    for tag, text in entries:
        directory += struct.pack("<HHII", tag, 2, 20, 14 + 12 * len(entries) + len(values))
        values += text.encode().ljust(20, b"\0")
    return directory + bytes(4) + values


def shoot_to_card(name, time):
    """Writes a raw file and a preview with Exif data, and no sidecar."""
    os.makedirs(os.path.dirname(name), exist_ok=True)
    raw = tiff(time)
    preview = b"\xff\xd8\xff\xe1" + struct.pack(">H", len(raw) + 8) + b"Exif\0\0" + raw
    for suffix, contents in [(".NEF", raw), (".JPG", preview)]:
        with open(name + suffix, "wb") as file:
            file.write(contents)


def inode_of(path):
    try:
        return os.stat(path).st_ino
    except FileNotFoundError:
        return None


def kill_once_changed(name, *arguments):
    inode = inode_of(name + ".xmp")
    process = subprocess.Popen([PROGRAM, *arguments], stdout=subprocess.DEVNULL)
    while process.poll() is None and inode_of(name + ".xmp") == inode:
        clock.sleep(0.001)
    process.kill()
    assert process.wait() == -9, "it ended before it could be killed"
    assert "interrupted" in run("status", "trip")


def run(*arguments):
    return subprocess.run([PROGRAM, *arguments], check=True, stdout=subprocess.PIPE).stdout.decode()


def snapshot(top):
    files = {}
    for folder, _, names in os.walk(top):
        for name in names:
            path = os.path.join(folder, name)
            with open(path, "rb") as file:
                stat = os.stat(path)
                files[path] = (hash(file.read()), stat.st_mtime_ns, stat.st_mode)
    return files


def expect_time(name, time, suffixes=SUFFIXES):
    """Reads the sidecar with Python's own XML parser."""
    description = ElementTree.parse(name + ".xmp").getroot()[0][0]
    shown = datetime.fromisoformat(description.get(f"{{{EXIF}}}DateTimeOriginal"))
    assert shown == time and shown.utcoffset() == time.utcoffset(), (name, shown, time)
    for suffix in suffixes:
        assert os.stat(name + suffix).st_mtime_ns == round(time.timestamp() * 1000) * 10**6, name
