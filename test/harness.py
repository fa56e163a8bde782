"""What the scripts in test/ and slow/ share, to start the built server, call it and fill a college."""
import json
import os
import subprocess
import time
import urllib.error
import urllib.request

STUDENTS = 5000
GIVEN = """Aarav Abhishek Aditi Aditya Akash Amit Ananya Anjali Arjun Arun Deepak Deepika Divya
    Farhan Gaurav Harish Ishaan Karthik Kavya Kiran Lakshmi Manoj Meera Mohammed Naveen Neha Nikhil
    Pooja Pranav Priya Rahul Rajesh Ramesh Riya Rohan Rohit Sachin Sandeep Sanjay Shreya Siddharth
    Sneha Suresh Swathi Tarun Varun Venkatesh Vignesh Vikram Zoya""".split()
FAMILY = """Agarwal Banerjee Bhat Chatterjee Chauhan Das Desai Deshpande Fernandes Ghosh Gowda Gupta
    Hegde Iyer Jain Joshi Kapoor Khan Krishnan Kulkarni Malhotra Mehta Menon Mishra Mukherjee Naidu
    Nair Pandey Patel Patil Pillai Rao Reddy Saxena Shah Sharma Shetty Singh Subramanian Thomas
    Tiwari Varma Verma Yadav""".split()
LONGEST_WORDS = [f"{number:040b}".replace("0", "a").replace("1", "b") for number in range(200)]


def start():
    settings = dict(os.environ, ADMIN_NAME="boss", ADMIN_PASSWORD="boss password")
    server = subprocess.Popen([os.environ["PROGRAM"]], env=settings, stdout=subprocess.PIPE,
                              stderr=open("server.log", "a"))
    assert server.stdout.readline(), "the server didn't start"
    return server


def call(token, method, path, body=None, status=200):
    headers = {"Authorization": f"Bearer {token}"} if token else {}
    if isinstance(body, dict):
        body, headers["Content-Type"] = json.dumps(body).encode(), "application/json"
    request = urllib.request.Request(os.environ["URL"] + path, body, headers, method=method)
    try:
        reply = urllib.request.build_opener(urllib.request.ProxyHandler({})).open(request)
    except urllib.error.HTTPError as refusal:
        reply = refusal
    content = reply.read()
    assert reply.status == status, (method, path, reply.status, content[:200])
    return json.loads(content) if reply.headers.get_content_type() == "application/json" else content


def log_in(name):
    return call(None, "POST", "/login", {"name": name, "password": f"{name} password"})["token"]


def read_all(token, path, field):
    items, cursor = [], ""
    while cursor is not None:
        page = call(token, "GET", f"{path}?limit=1000&from={cursor}")
        items, cursor = items + page[field], page["next"]
    return items


def timed(what, work):
    began = time.monotonic()
    result = work()
    print(f"{what}: {time.monotonic() - began:.2f} s", flush=True)
    return result


def add_college():
    admin = log_in("boss")
    call(admin, "POST", "/colleges", {"code": "big", "name": "Big"}, 201)
    for name, role in [("olga", {"role": "officer", "college": "big"}), ("rita", {"role": "recruiter"})]:
        call(admin, "POST", "/accounts", {"name": name, "password": f"{name} password", **role}, 201)
    return log_in("olga"), log_in("rita")


def run(check):
    servers = [start()]
    try:
        check(servers)
    finally:
        servers[0].terminate()
        exit_code = servers[0].wait()
    assert exit_code == 0, "the server didn't stop cleanly"
