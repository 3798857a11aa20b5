"""Templates as structures, which a model can expand without parsing anything, and how to run the program on them."""
import collections
import json
import os
import stat
import subprocess

# `name` is a list of nodes. So is a text's `body`, and each part of a link's.
Item = collections.namedtuple("Item", "markers is_raw name kind mode body")
Fill = collections.namedtuple("Fill", "key default forms", defaults=[None, ()])
Block = collections.namedtuple("Block", "header body otherwise")
Marker = collections.namedtuple("Marker", "header")  # This node is only in a link's target.


def tag(*words):
    return "{{" + " ".join(words) + "}}"


def written(nodes):
    def written_node(node):
        if isinstance(node, Block):
            return tag(*node.header) + written(node.body) + tag("else") + written(node.otherwise) + tag("end")
        if isinstance(node, Marker):
            return tag(*node.header)
        if isinstance(node, Fill):
            default = [] if node.default is None else [f'default "{node.default}"']
            return tag(" | ".join([node.key, *default, *node.forms]))
        return node

    return "".join(map(written_node, nodes))


def written_name(item):
    return "".join(tag(*marker) for marker in item.markers) + tag("raw") * item.is_raw + written(item.name)


def write_template(items, folder):
    os.makedirs(folder)
    for item in items:
        path = f"{folder}/{written_name(item)}"
        if item.kind == "link":
            os.symlink("/".join(map(written, item.body)), path)
            continue
        if item.kind == "folder":
            write_template(item.body, path)
        else:
            with open(path, "wb") as file:
                file.write(item.body if item.kind == "binary" else written(item.body).encode())
        os.chmod(path, item.mode)


def write_one_file(nodes, folder):
    write_template([Item([], False, ["file"], "text", 0o644, nodes)], folder)


def read_tree(folder, prefix=""):
    tree = {}
    for entry in os.scandir(folder):
        path, mode = prefix + entry.name, stat.S_IMODE(entry.stat(follow_symlinks=False).st_mode)
        if entry.is_symlink():
            tree[path] = "link", os.readlink(entry)
        elif entry.is_dir():
            tree[path] = "folder", mode
            tree.update(read_tree(entry, path + "/"))
        else:
            with open(entry, "rb") as file:
                tree[path] = "file", mode, file.read()
    return tree


def stamp(template, answers, project, umask=0o022):
    with open("answers", "w") as file:
        json.dump(answers, file)
    command = [os.environ["PROGRAM"], template, "answers", project]
    return subprocess.run(command, capture_output=True, text=True, umask=umask)
